// Who follows whom. A flock flies its leader's course, and so toward its leader's loft.
import math { tau }
import ./breed { Temper }

// A flock's slipstream lets a bird keep up with a leader that's this much faster.
const slipstream = 1.1

// A bird without bearings leaves a leader who has none either, if their compasses differ by more
// than this many degrees.
const doubt = 90.0

// How a bird would fly the next minute by itself.
pub data Intent {
  heading: F64,
  airspeed: F64,
  knows_way: Bool,
  sees_home: Bool = false,
  temper: Temper = :steady,
}

// Birds are named by their positions among the release's entrants. One that's alone leads a flock
// with no followers.
pub data Flock { leader: Size, followers: List<Size> = [] }

pub fn Flock.size(self) -> Int { 1 + @followers.size }

// The effort of a minute in this flock, where a minute alone is 1. The leader saves nothing, and a
// follower saves a quarter in a pair and nearly half in a crowd.
pub fn Flock.effort_of(self, bird: Size) -> F64 {
  if bird == @leader { 1.0 } else { 0.5 + 0.5 / F64(@size()) }
}

fn Intent.will_follow(self, leader: Intent) -> Bool {
  if @sees_home or leader.airspeed > @airspeed * slipstream { return false }

  off_course = degrees_between(@heading, leader.heading)
  if @knows_way {
    off_course <= F64(@temper.tolerance)
  } else {
    leader.knows_way or off_course <= doubt
  }
}

fn degrees_between(a: F64, b: F64) -> F64 {
  turns = (a - b) / tau
  (turns - turns.round()).abs() * 360.0
}

// Sorts birds that are in one place into the flocks that they'll fly the next minute in. Those who
// know the way get the first chance to lead, fastest first, so the lead changes as leaders tire.
pub fn regroup(take birds: List<(Size, Intent)>) -> List<(Flock, Intent)> {
  birds.sort_by(((_, intent)) => (not intent.knows_way, -intent.airspeed))

  var flocks = List<(Flock, Intent)>()
  for (bird, intent) in birds {
    if flocks.find_where(((_, course)) => intent.will_follow(course)) is some(at) {
      flocks[at].0.followers.push(bird)
    } else {
      flocks.push((Flock { leader: bird }, intent))
    }
  }

  flocks
}
