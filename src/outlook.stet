// Whether a waiting plan's birds will be ready, as far as their owner can tell. It's only advice,
// so it's never saved, and nothing that accepts or carries out a plan goes by it.
import json { Json }
import ./bird { Bird }
import ./plan { Fate, Plan, is_ready }

pub type Outlook = not_ready | unsure | ready
pub Outlook is Json

// Pass the bird as it's stored, or none if it's retired, and all of its owner's waiting plans by
// id.
pub fn of_bird(
  bird_id: Str,
  stored: Bird?,
  plan_id: Str,
  plan: Plan,
  waiting: [(Text, Plan)],
  now: Moment,
) -> Outlook {
  claim (result is :not_ready) == is_ruled_out(stored, plan, now)
  claim (result is :ready)
    == (stored is some(bird)
      and not is_ruled_out(stored, plan, now)
      and not flies_first(bird, plan, now)
      and every (other_id, other) in waiting {
        if goes_before(other_id, other, plan_id, plan) and lists(other, bird_id) {
          is_ruled_out(stored, other, now)
        }
      })

  alone = without_other_plans(stored, plan, now)
  if alone is not :ready { return alone }

  may_go_first = waiting.any(((other_id, other)) => {
    (other.turn(), other_id[..]) < (plan.turn(), plan_id)
      and without_other_plans(stored, other, now) is not :not_ready
      and other.birds.any(pick => pick.bird_id == bird_id)
  })

  if may_go_first { :unsure } else { :ready }
}

fn without_other_plans(stored: Bird?, plan: Plan, now: Moment) -> Outlook {
  bird = stored else return :not_ready
  if bird.booking is some(booking) {
    if booking.at < plan.at { return :unsure }
    return if plan.race == booking.release { :ready } else { :not_ready }
  }

  // Its rest is saved at the release, but would tell how its flight ends.
  if bird.status(now) is :away { return :unsure }
  if bird.rested_at <= plan.at { :ready } else { :not_ready }
}

// The bird is retired, is home and won't have rested in time, or is booked for another flight at
// the plan's time or later.
spec fn is_ruled_out(stored: Bird?, plan: Plan, now: Moment) -> Bool {
  bird = stored else return true
  booking = bird.booking else return bird.home_at <= now and plan.at < bird.rested_at
  plan.race != booking.release and plan.at <= booking.at
}

// The bird is booked for an earlier flight, or isn't home from one.
spec fn flies_first(bird: Bird, plan: Plan, now: Moment) -> Bool {
  if bird.booking is some(booking) { booking.at < plan.at } else { now < bird.home_at }
}

spec fn goes_before(id: Str, plan: Plan, other_id: Str, other: Plan) -> Bool {
  if plan.at != other.at { return plan.at < other.at }
  if (plan.race is none) != (other.race is none) { return other.race is none }
  id < other_id
}

spec fn lists(plan: Plan, bird_id: Str) -> Bool {
  any pick in plan.birds { pick.bird_id == bird_id }
}

// Unless its owner steps in, only a flight that it's booked for or a plan that finds it ready
// changes a bird. If its outlook isn't `unsure`, neither does before the plan's turn, and the bird
// as it is then meets the fate that was foretold.
pub proof fn comes_true(
  bird_id: Str,
  birds: [Bird?],
  i: Size,
  plan_id: Str,
  plan: Plan,
  waiting: [(Text, Plan)],
  now: Moment,
) {
  require i < birds.size

  spec shown = of_bird(bird_id, birds[i], plan_id, plan, waiting, now)

  require shown is not :unsure

  claim if birds[i]?.booking is some(booking) { plan.at <= booking.at }
  claim every (other_id, other) in waiting {
    if goes_before(other_id, other, plan_id, plan) and lists(other, bird_id) {
      not is_ready(birds[i], other.at)
    }
  }

  claim every fate: Fate, entered: Int {
    if plan.is_fate(fate, birds, i, entered) { (fate is :released | :reserve) == (shown is :ready) }
  }
}
