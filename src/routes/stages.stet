// Whether a release is still to come, in the air or over, for training flights and races alike.
import error
import server/http { Request }
import server/marks
import server/saved_state { Tx }
import /src/plan { race_turn }
import /src/release { Release }
import /src/save_cutoff { SaveCutoff }
import /src/sheet
import /src/state { State, database }

// `planned` is the API's word for any release that's still to come. It has nothing to do with
// plans.
pub type Stage = planned | flying | finished

// A race with no birds is `flying` for this long, so that a rival can't tell from when it ends
// whether anything was being saved at its release.
const empty_race_time = 30s

// The time at which a state is shown, and the time before which no change is missing from it. Only
// `read` and `in_change` make one.
pub type AsOf { pub readonly now: Moment, save_cutoff: Moment }

// Use this in place of `database.read` to show a stage. The cutoff has to be read before the state,
// or it could pass a change that the state doesn't have.
pub fn read<T: Copy + Owned>(
  request: Request,
  show: pure fn(State, AsOf) -> T fails error.Error allowing marks.Rows,
) -> T {
  as_of = AsOf { now: Clock.now(), save_cutoff: SaveCutoff.get() }
  database.read(request, state => show(state, as_of))
}

// A change sees all of those before it.
pub fn in_change(tx: Tx) -> AsOf { AsOf { now: tx.now, save_cutoff: tx.now } }

pub fn of_release(state: State, id: Str, release: Release, as_of: AsOf) -> Stage {
  if release.outcome is some(outcome) {
    if not outcome.flights.is_empty() {
      is_final = sheet.is_final(outcome.flights, (as_of.now - release.at).ms())
      return if is_final { :finished } else { :flying }
    }
  } else if as_of.now < release.at {
    return :planned
  } else if state.birds.count_by(it => it.booked_for, id) > 0 {
    return :flying  // It's about to be flown.
  }

  if is_empty_race_over(state, release.at, as_of) { :finished } else { :flying }
}

// A race that has no birds at its time isn't over while a plan, or a request that's being saved,
// may still put some in it.
fn is_empty_race_over(state: State, at: Moment, as_of: AsOf) -> Bool {
  at + empty_race_time <= as_of.now and at <= as_of.save_cutoff and not may_fill_race(state, at)
}

// Whether a plan that's still to be carried out may put a bird in the race at this time. One that's
// sure not to doesn't count, as nobody else may know of it.
fn may_fill_race(state: State, at: Moment) -> Bool {
  for row in state.plans.all_by(it => it.due).under(race_turn(at)) {
    (owner, _) = row.key()
    for pick in row.value().birds {
      bird = state.birds.get((owner, pick.bird_id)) else continue
      flies_earlier = bird.booking is some(booking) and booking.at < at
      if flies_earlier or bird.status(at) is :ready { return true }
    }
  }

  false
}
