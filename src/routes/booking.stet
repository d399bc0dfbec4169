// Booking birds and withdrawing them, for training flights and races alike.
import error
import server/saved_state { Tx }
import /src/bird { Booking, Status }
import /src/state { State }

// Fails unless the caller has this bird, and it's ready.
pub fn book(edit state: State, tx: Tx, bird_id: Str, take booking: Booking) {
  var bird = error.found(state.birds.get((tx.user_id, bird_id)))
  if not bird.book(booking, tx.now) { fail refusal(bird.status(tx.now)) }
  state.birds.put((tx.user_id, bird_id), bird)
}

// Fails unless the caller has this bird, and it's waiting for this release.
pub fn withdraw(edit state: State, tx: Tx, bird_id: Str, release_id: Str) {
  var bird = error.found(state.birds.get((tx.user_id, bird_id)))
  if bird.booking?.release != release_id { fail error.not_found() }
  if not bird.withdraw(tx.now) { fail refusal(bird.status(tx.now)) }
  state.birds.put((tx.user_id, bird_id), bird)
}

pub fn refusal(status: Status) -> error.Error {
  match status {
    :booked => error.conflict("That bird is already booked for a flight.", code: "bird_booked")
    :away => error.conflict("That bird is still away.", code: "bird_away")
    :resting => error.conflict("That bird is resting.", code: "bird_resting")
    :ready => panic("a bird that's ready isn't refused")
  }
}
