// Who follows whom. A flock flies its leader's course, and so toward its leader's loft.
import math { tau }
import ./breed { Temper }

// A flock's slipstream lets a bird keep up with a leader that's this much faster.
const slipstream = 1.1

// A bird without bearings leaves a leader who has none either, if their compasses differ by more
// than this many degrees.
const doubt = 90.0

// How a bird would fly the next minute by itself.
pub data Intent {
  heading: F64,
  airspeed: F64,
  knows_way: Bool,
  sees_home: Bool = false,
  temper: Temper = :steady,
}

// Birds are named by their positions among the release's entrants. One that's alone leads a flock
// with no followers.
pub data Flock { leader: Size, followers: List<Size> = [] }

pub fn Flock.size(self) -> Int { 1 + @followers.size }

// How many times the bird is in this flock.
pub spec fn Flock.places_of(self, bird: Size) -> Int {
  (if @leader == bird { 1 } else { 0 }) + @followers.count_of(bird)
}

// The effort of a minute in this flock, where a minute alone is 1. The leader saves nothing, and a
// follower saves a quarter in a pair and nearly half in a crowd.
pub fn Flock.effort_of(self, bird: Size) -> F64 {
  claim 0.5 <= result <= 1.0 and (bird != @leader or result == 1.0)
  claim if bird != @leader { result == 0.5 + 0.5 / F64(1 + @followers.size) }

  if bird == @leader { 1.0 } else { 0.5 + 0.5 / F64(@size()) }
}

pub fn Intent.will_follow(self, leader: Intent) -> Bool {
  // A bird that knows the way is never dragged farther off it than its temper allows.
  claim if result and @knows_way {
    not @sees_home
      and degrees_between(@heading, leader.heading) <= match @temper {
        :bold => 6.0
        :steady => 14.0
        :loyal => 22.0
      }
  }

  if @sees_home or leader.airspeed > @airspeed * slipstream { return false }

  off_course = degrees_between(@heading, leader.heading)
  if @knows_way {
    off_course <= F64(@temper.tolerance)
  } else {
    leader.knows_way or off_course <= doubt
  }
}

fn degrees_between(a: F64, b: F64) -> F64 {
  turns = (a - b) / tau
  (turns - turns.round()).abs() * 360.0
}

// Sorts birds that are in one place into the flocks that they'll fly the next minute in. Those who
// know the way get the first chance to lead, fastest first, so the lead changes as leaders tire.
pub fn regroup(take birds: List<(Size, Intent)>) -> List<(Flock, Intent)> {
  // Each bird is in one flock, whose course is its leader's own, and one that it's willing to fly.
  claim every bird: Size {
    result.sum(((flock, _)) => flock.places_of(bird)) == (old birds).count(it => it.0 == bird)
  }

  claim every (flock, course) in result {
    (any (bird, intent) in old birds { bird == flock.leader and identical(intent, course) })
      and every follower in flock.followers {
        any (bird, intent) in old birds { bird == follower and intent.will_follow(course) }
      }
  }

  // A bird leads only if it wouldn't follow any leader before it, however large their flocks are.
  claim every later in 0..result.size {
    every earlier in 0..later { not result[later].1.will_follow(result[earlier].1) }
  }

  birds.sort_by(((_, intent)) => (not intent.knows_way, -intent.airspeed))

  var flocks = List<(Flock, Intent)>()
  for done, (bird, intent) in birds {
    invariant every other: Size {
      flocks.sum(((flock, _)) => flock.places_of(other)) == birds[..done].count(it => it.0 == other)
    }

    if flocks.find_where(((_, course)) => intent.will_follow(course)) is some(at) {
      flocks[at].0.followers.push(bird)
    } else {
      flocks.push((Flock { leader: bird }, intent))
    }
  }

  flocks
}
