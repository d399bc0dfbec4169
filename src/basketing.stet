// Filling the baskets: carrying out a plan, by booking the birds that can go. liberation.stet then
// flies them as it does any others.
import ./bird { Booking }
import ./plan { Done, Plan }
import ./release { Release }
import ./state { State }

// Call this once everything before the plan's time has been flown, and nothing after it.
// `training_id` is for the training flight, if it makes one.
pub fn carry_out(edit state: State, owner: Str, id: Str, training_id: Str) {
  claim state.has_carried_out(old state, owner, id)
  claim state.plans.differs_only_at((old state).plans, (owner, id))

  var plan = state.plans.get((owner, id)) else panic("a plan that's due is there")
  if plan.done is not none { panic("a plan that's due is waiting") }

  release_id: Text = plan.race else training_id
  birds = plan.birds.map(pick => state.birds.get((owner, pick.bird_id)))
  entered = if plan.race is some(race) { state.team_size(owner, race) } else { 0 }
  fates = plan.fates(birds, entered)
  has_fliers = fates.has(:released)
  if has_fliers { open_release(edit state, owner, release_id, plan) }

  for i, pick in plan.birds {
    invariant every k in 0..i {
      if plan.sends(birds, k, entered) {
        state.birds.row((owner, plan.birds[k].bird_id))?.booking
          == Booking { release: release_id, at: plan.at }
      }
    }

    invariant every key: (Text, Text) {
      identical(state.birds.row(key), (old state).birds.row(key)) or any k in 0..i {
        key.0 == owner and key.1 == plan.birds[k].bird_id and plan.sends(birds, k, entered)
      }
    }

    if fates[i] is not :released { continue }
    var bird = birds[i] else panic("a bird that's released isn't retired")

    // This leaves alone a bird that was entered by hand.
    if bird.book(Booking { release: release_id, at: plan.at }, plan.at) {
      state.birds.put((owner, pick.bird_id), bird)
    }
  }

  training: Text? = if has_fliers and plan.race is none { release_id } else { none }
  plan.done = Done { fates, training }
  state.plans.put((owner, id), plan)
}

fn open_release(edit state: State, owner: Str, id: Str, plan: Plan) {
  release = Release {
    kind: if plan.race is none { :training(owner) } else { :race },
    site: plan.site,
    at: plan.at,
  }

  if state.releases.get(id) is some(saved) {
    if saved != release { panic("a race isn't flown before its plans, or moved") }
  } else {
    state.releases.insert(id, release)
  }
}
