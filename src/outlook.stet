// Whether a waiting plan's birds will be ready, as far as their owner can tell. It's only advice,
// so it's never saved, and nothing that accepts or carries out a plan goes by it.
import json { Json }
import ./bird { Bird }
import ./plan { Plan }

pub type Outlook = not_ready | unsure | ready
pub Outlook is Json

// Pass the bird as it's stored, or none if it's retired, and all of its owner's waiting plans by
// id.
pub fn of_bird(
  bird_id: Str,
  stored: Bird?,
  plan_id: Str,
  plan: Plan,
  waiting: [(Text, Plan)],
  now: Moment,
) -> Outlook {
  alone = without_other_plans(stored, plan, now)
  if alone is not :ready { return alone }

  may_go_first = waiting.any(((other_id, other)) => {
    (other.turn(), other_id[..]) < (plan.turn(), plan_id)
      and without_other_plans(stored, other, now) is not :not_ready
      and other.birds.any(pick => pick.bird_id == bird_id)
  })

  if may_go_first { :unsure } else { :ready }
}

fn without_other_plans(stored: Bird?, plan: Plan, now: Moment) -> Outlook {
  bird = stored else return :not_ready
  if bird.booking is some(booking) {
    if booking.at < plan.at { return :unsure }
    return if plan.race == booking.release { :ready } else { :not_ready }
  }

  // Its rest is saved at the release, but would tell how its flight ends.
  if bird.status(now) is :away { return :unsure }
  if bird.rested_at <= plan.at { :ready } else { :not_ready }
}
