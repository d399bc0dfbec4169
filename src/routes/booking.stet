// Booking birds and withdrawing them, for training flights and races alike.
import error
import server/http { Request, Response, SignedIn }
import server/saved_state { Tx }
import /src/bird { Booking, Status }
import /src/state { State, database }
import /src/timetable

const patience = 10s

// Makes a change that books, withdraws or retires the caller's birds. It goes after any of their
// plans whose time has come, so that it can't change which birds those release.
pub fn write(
  request: Request,
  caller: SignedIn<Text>,
  change: saved_state.Edit<State, Response>,
) -> Response {
  write_when(
    request,
    caller,
    (state, tx) => not timetable.is_behind(state, tx.user_id, tx.now),
    change,
  )
}

// Makes a change once the timetable has got far enough. That's tested in the change itself, so that
// no plan can be carried out in between.
pub fn write_when(
  request: Request,
  caller: SignedIn<Text>,
  has_caught_up: fn(State, Tx) -> Bool,
  change: saved_state.Edit<State, Response>,
) -> Response {
  deadline = Clock.monotonic() + patience
  loop {
    return database.write(request, caller, (state, tx) => {
      if not has_caught_up(state, tx) {
        tx.rollback()  // so that this request may write again
        fail catching_up()
      }

      change(edit state, edit tx)
    }) catch error.Error(e) {
      if e.client_code() != "catching_up" or not timetable.pause(deadline) { fail e }
      continue
    }
  }
}

// Waits until the member's birds that are due to fly by now have been flown. It only reads, so it
// gives up in time even if the disk is stuck.
pub fn wait_to_leave(owner: Str) {
  now = Clock.now()
  if not timetable.wait_for(patience, state => not timetable.holds_leaver(state, owner, now)) {
    fail catching_up()
  }
}

fn catching_up() -> error.Error {
  error.unavailable("a plan or a race is overdue", code: "catching_up")
}

// Fails unless the caller has this bird, and it's ready.
pub fn book(edit state: State, tx: Tx, bird_id: Str, take booking: Booking) {
  var bird = error.found(state.birds.get((tx.user_id, bird_id)))
  if not bird.book(booking, tx.now) { fail refusal(bird.status(tx.now)) }
  state.birds.put((tx.user_id, bird_id), bird)
}

// Fails unless the caller has this bird, and it's waiting for this release.
pub fn withdraw(edit state: State, tx: Tx, bird_id: Str, booking: Booking) {
  // A plan can be done before its time if the machine's clock has been set back.
  if state.has_released(tx.user_id, bird_id, booking) { fail released() }

  var bird = error.found(state.birds.get((tx.user_id, bird_id)))
  if bird.booking?.release != booking.release { fail error.not_found() }
  if not bird.withdraw(tx.now) { fail refusal(bird.status(tx.now)) }
  state.birds.put((tx.user_id, bird_id), bird)
}

pub fn released() -> error.Error {
  error.conflict("The birds have been released.", code: "released")
}

pub fn refusal(status: Status) -> error.Error {
  match status {
    :booked => error.conflict("That bird is already booked for a flight.", code: "bird_booked")
    :away => error.conflict("That bird is still away.", code: "bird_away")
    :resting => error.conflict("That bird is resting.", code: "bird_resting")
    :ready => panic("a bird that's ready isn't refused")
  }
}
