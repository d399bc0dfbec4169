// Booking birds and withdrawing them, for training flights and races alike.
import error
import server/http { Request, Response, SignedIn }
import server/saved_state { Tx }
import /src/bird { Booking, Status }
import /src/state { State }
import ./waiting

// Makes a change that books, withdraws or retires the caller's birds. It goes after any of their
// plans whose time has come, so that it can't change which birds those release.
pub fn write(
  request: Request,
  caller: SignedIn<Text>,
  change: saved_state.Edit<State, Response>,
) -> Response {
  waiting.write_when(
    request,
    caller,
    (state, tx) => not waiting.is_held_by_plan(state, tx.user_id, tx.now),
    change,
  )
}

// Fails unless the caller has this bird, and it's ready.
pub fn book(edit state: State, tx: Tx, bird_id: Str, take booking: Booking) {
  var bird = error.found(state.birds.get((tx.user_id, bird_id)))
  if not bird.book(booking, tx.now) { fail refusal(bird.status(tx.now)) }
  state.birds.put((tx.user_id, bird_id), bird)
}

// Fails unless the caller has this bird, and it's waiting for this release.
pub fn withdraw(edit state: State, tx: Tx, bird_id: Str, booking: Booking) {
  // A plan can be done before its time if the machine's clock has been set back.
  if state.has_released(tx.user_id, bird_id, booking) { fail released() }

  var bird = error.found(state.birds.get((tx.user_id, bird_id)))
  if bird.booking?.release != booking.release { fail error.not_found() }
  if not bird.withdraw(tx.now) { fail refusal(bird.status(tx.now)) }
  state.birds.put((tx.user_id, bird_id), bird)
}

pub fn released() -> error.Error {
  error.conflict("The birds have been released.", code: "released")
}

pub fn refusal(status: Status) -> error.Error {
  match status {
    :booked => error.conflict("That bird is already booked for a flight.", code: "bird_booked")
    :away => error.conflict("That bird is still away.", code: "bird_away")
    :resting => error.conflict("That bird is resting.", code: "bird_resting")
    :ready => panic("a bird that's ready isn't refused")
  }
}
