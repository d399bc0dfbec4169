// A member's plan for a training flight or a race, as it's stored. It holds no bird until its time.
import json { Json }
import ./bird { Bird }
import ./landmark { Landmark }
import ./release { max_entries_per_loft }

// It has its own copy of the name, as a plan outlasts a bird that's retired.
pub data Pick { bird_id: Text, bird_name: Text }

pub type Fate = released | booked | away | resting | retired | reserve
pub Fate is Json

// The fates are in the order of the plan's birds. `training` is the flight that it made, if any.
pub data Done { fates: List<Fate>, training: Text? }

// `race` is the id of the race's release, and is none for a training flight. The birds are in order
// of preference.
pub data Plan { site: Landmark, at: Moment, race: Text?, birds: List<Pick>, done: Done? = none }

// Plans go in order of time, and at one moment those for the race go first.
pub fn Plan.turn(self) -> (Moment, Int) {
  if @race is none { (@at, 1) } else { race_turn(@at) }
}

pub fn race_turn(at: Moment) -> (Moment, Int) { (at, 0) }

// What becomes of each of the plan's birds. Pass them as they are at its time, with none for one
// that's retired, and the number that the loft has entered by hand in its race.
pub fn Plan.fates(self, birds: [Bird?], entered: Int) -> List<Fate> {
  List.filled_by(birds.size, i => {
    ahead = birds[..i].count(bird => bird?.status(@at) == :ready)
    @fate_of(birds[i], has_room: @race is none or entered + ahead < max_entries_per_loft)
  })
}

fn Plan.fate_of(self, stored: Bird?, has_room: Bool) -> Fate {
  bird = stored else return :retired
  if @race is not none and bird.booking?.release == @race { return :released }

  match bird.status(@at) {
    :ready => if has_room { :released } else { :reserve }
    :booked => :booked
    :away => :away
    :resting => :resting
  }
}
