// Carrying out plans and flying releases, strictly in order of time, since a plan goes by what
// every earlier flight did to its birds. jobs.when_due doesn't promise an order.
import tasks
import server/http
import server/rules
import server/saved_state { Operator, Tx }
import server/store
import ./basketing
import ./liberation
import ./save_cutoff
import ./state { State, database }

// A sleep doesn't notice when the clock is set, so the job looks at it this often.
const clock_check = 1s

const retry_delay = 1s

type Task = carry_out(owner: Text, plan_id: Text) | fly(release_id: Text)
data Event { at: Moment, task: Task }

// At one moment the plans come first, so that a race is flown with all of their birds.
fn next_event(state: State) -> Event? {
  flight = next_flight(state)
  ((owner, id), plan) = state.plans.all_by(it => it.due).limit(1).to_list().pop() else return flight
  if flight is some(earlier) and earlier.at < plan.at { return flight }
  Event { at: plan.at, task: :carry_out(owner, id) }
}

fn next_flight(state: State) -> Event? {
  (id, release) = try state.releases.all_by(it => it.due).limit(1).to_list().pop()
  Event { at: release.at, task: :fly(id) }
}

// What fell due while the server was down is done when it starts, as of its own time.
pub fn add_job(edit router: http.Router<Text>) {
  database.background(edit router, operator => {
    var is_failing = false
    while tasks.may_wait() {
      do_or_await_next(operator) catch e {
        if not is_failing and tasks.may_wait() { Log.line("the timetable is held up: {e}") }
        is_failing = true
        _ = tasks.sleep(retry_delay)
        continue
      }

      is_failing = false
    }
  })
}

fn do_or_await_next(operator: Operator) {
  next = store.read_state(database.state(), state => next_event(state))

  // This goes before a race's plans and flight, or it would show by its delay that there were some.
  now = Clock.now()
  if save_cutoff.is_stale(now) { return save_cutoff.move_to(now) }

  // A change's time is in whole milliseconds.
  time_left = if next is some(event) { event.at.round_up(1ms) - now } else { forever }
  if time_left > 0s {
    news = database.watch(state => next_event(state) != next)
    _ = news.key.wait_until(min(time_left, clock_check), () => news.is_due())
  } else {
    database.change(rules.no_caller(), (state, tx) => do_next(edit state, edit tx, operator))
  }
}

fn do_next(edit state: State, edit tx: Tx, operator: Operator) {
  event = next_event(state) else return
  if tx.now < event.at { return }

  // A member's rows are deleted after their account, and the timetable may get there in between.
  // Leaving waits for any plan or race that's due, so a member who's gone had left before its time.
  // Their rows go first, and whatever is still due is done in the next change.
  if owners(state, event.task).first_where(owner => tx.members.get(owner) is none) is some(leaver) {
    tx.act_for(operator, leaver)
    _ = state.remove_member(edit tx, leaver)
    return
  }

  match event.task {
    :carry_out(owner, id) => {
      // A plan acts for its owner, so it's held to the same rules as a booking by hand.
      tx.act_for(operator, owner)
      training_id = tx.new_id()
      basketing.carry_out(edit state, tx.user_id, id, training_id)
    }
    :fly(id) => liberation.liberate(edit state, id, seed: Random.below(Int.max_value()))
  }
}

// The members whose birds a task may send out.
fn owners(state: State, task: Task) -> List<Text> {
  match task {
    :carry_out(owner, _) => [owner]
    :fly(id) => liberation.owners(state, id)
  }
}

// Whether all that was due at or before this time has been done.
pub fn has_passed(state: State, at: Moment) -> Bool {
  if next_event(state) is some(event) { at < event.at } else { true }
}
