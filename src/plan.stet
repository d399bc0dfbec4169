// A member's plan for a training flight or a race, as it's stored. It holds no bird until its time.
import json { Json }
import ./bird { Bird }
import ./landmark { Landmark }
import ./release { max_entries_per_loft }

// It has its own copy of the name, as a plan outlasts a bird that's retired.
pub data Pick { bird_id: Text, bird_name: Text }

pub type Fate = released | booked | away | resting | retired | reserve
pub Fate is Json

// The fates are in the order of the plan's birds. `training` is the flight that it made, if any.
pub data Done { fates: List<Fate>, training: Text? }

// `race` is the id of the race's release, and is none for a training flight. The birds are in order
// of preference.
pub data Plan { site: Landmark, at: Moment, race: Text?, birds: List<Pick>, done: Done? = none }

// Plans go in order of time, and at one moment those for the race go first.
pub fn Plan.turn(self) -> (Moment, Int) {
  if @race is none { (@at, 1) } else { race_turn(@at) }
}

pub fn race_turn(at: Moment) -> (Moment, Int) { (at, 0) }

pub fn Plan.has_released(self, bird_id: Str, release_id: Str) -> Bool {
  done = @done else return false
  i = @birds.find_where(pick => pick.bird_id == bird_id) else return false
  done.fates[i] is :released and (@race else done.training) == release_id
}

// What becomes of each of the plan's birds. Pass them as they are at its time, with none for one
// that's retired, and the number that the loft has entered by hand in its race.
pub fn Plan.fates(self, birds: [Bird?], entered: Int) -> List<Fate> {
  claim result.size == birds.size
  claim every i in 0..birds.size { @is_fate(result[i], birds, i, entered) }

  List.filled_by(birds.size, i => {
    ahead = birds[..i].count(bird => bird?.status(@at) == :ready)
    @fate_of(birds[i], has_room: @race is none or entered + ahead < max_entries_per_loft)
  })
}

// Whether this bird is released by the plan: it's ready, and the ready ones before it leave it
// room.
pub spec fn Plan.sends(self, birds: [Bird?], i: Size, entered: Int) -> Bool {
  i < birds.size
    and is_ready(birds[i], @at)
    and (@race is none or entered + birds[..i].count(bird => is_ready(bird, @at)) < 10)
}

pub spec fn is_ready(stored: Bird?, at: Moment) -> Bool {
  stored is some(bird) and bird.booking is none and bird.home_at <= at and bird.rested_at <= at
}

pub spec fn Plan.is_fate(self, fate: Fate, birds: [Bird?], i: Size, entered: Int) -> Bool {
  if i >= birds.size { return false }
  bird = birds[i] else return fate is :retired
  if bird.booking is some(booking) {
    if @race == booking.release { return fate is :released }
    return if @at < booking.at { fate is :booked } else { fate is :away }
  }

  if @at < bird.home_at { return fate is :away }
  if @at < bird.rested_at { return fate is :resting }
  if @sends(birds, i, entered) { fate is :released } else { fate is :reserve }
}

fn Plan.fate_of(self, stored: Bird?, has_room: Bool) -> Fate {
  bird = stored else return :retired
  if @race is not none and bird.booking?.release == @race { return :released }

  match bird.status(@at) {
    :ready => if has_room { :released } else { :reserve }
    :booked => :booked
    :away => :away
    :resting => :resting
  }
}
