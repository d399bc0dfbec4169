// Making a request wait for the timetable, which may be behind the clock after an outage or while
// the disk is full.
import error
import tasks
import server/http { Request, Response, SignedIn }
import server/saved_state { Tx }
import server/store
import /src/state { State, database }
import /src/timetable

// After this long, a request that needs the timetable to catch up gets 503.
const patience = 10s

const backlog_patience = 5s

// A request that waits looks again this often. If it woke at every save, a long backlog would use
// up its processor time.
const poll_interval = 50ms

// A write can only fail with an HTTP error, so this unused status is how it says to try again. No
// client is sent it. A 4xx would make a request that has an idempotency key wait for the disk.
const too_early = 599

// Whether the time of one of the member's plans has come, and the timetable has yet to pass it.
// Then the plan is still to be carried out, or its birds to be flown.
pub fn is_held_by_plan(state: State, owner: Str, now: Moment) -> Bool {
  own = state.plans.all_by(it => it.time).under(owner).through((owner, now))
  latest = own.reversed().limit(1).values().pop() else return false
  not timetable.has_passed(state, latest.at)
}

// Makes a change once the timetable has got far enough. That's tested in the change itself, so that
// no plan can be carried out in between.
pub fn write_when(
  request: Request,
  caller: SignedIn<Text>,
  has_caught_up: fn(State, Tx) -> Bool,
  change: saved_state.Edit<State, Response>,
) -> Response {
  keep_trying(patience, () => {
    some(database.write(request, caller, (state, tx) => {
      if not has_caught_up(state, tx) {
        tx.rollback()  // so that this request may write again
        fail error.new(too_early)
      }

      change(edit state, edit tx)
    })) catch error.Error(e) {
      if e.status == too_early { none } else { fail e }
    }
  }) else fail catching_up()
}

// Waits until the timetable has got far enough. It only reads, so unlike `write_when`, it gives up
// in time even if the disk is stuck.
pub fn until(has_caught_up: fn(State) -> Bool) {
  if not becomes_true(patience, has_caught_up) { fail catching_up() }
}

// So that nobody is shown the club as it was when the server stopped, this waits for what fell due
// before it started. If that's slow or fails, requests go on without it.
pub fn for_backlog(started: Moment) {
  time_left = started + backlog_patience - Clock.now()
  if 0s < time_left <= backlog_patience {
    _ = becomes_true(time_left, state => timetable.has_passed(state, started)) catch _ { false }
  }
}

fn becomes_true(time_limit: Duration, test: fn(State) -> Bool) -> Bool {
  keep_trying(time_limit, () => {
    if store.read_state(database.state(), state => test(state)) { some(()) } else { none }
  }) is not none
}

// Returns the first answer that `attempt` gives, or none if the time runs out.
fn keep_trying<T>(time_limit: Duration, attempt: fn() -> T? fails error.Error) -> T? {
  deadline = Clock.monotonic() + time_limit
  loop {
    if attempt() is some(answer) { return answer }
    if deadline <= Clock.monotonic() or tasks.sleep(poll_interval) is not :woke { return none }
  }
}

fn catching_up() -> error.Error {
  error.unavailable("a plan or a race is overdue", code: "catching_up")
}
