// A member's bird, as it's stored between flights: what it has learned, and when it's free to fly.
import json { Json }
import server/store
import ./breed { Build, Temper }
import ./landmark { Landmark }
import ./loft { Name }
import ./track { Fix, passes }

// A place in a training flight or a race that hasn't been flown yet.
pub data Booking { release: Text, at: Moment }

pub type Status = ready | booked | away | resting
pub Status is Json

// A flight is worked out in full at its release, so while the bird is away these fields are ahead
// of the clock. What's shown to a member goes through `status` and `known_at`.
pub type Bird {
  pub readonly name: Name,
  pub readonly build: Build,
  pub readonly temper: Temper,
  pub readonly known: List<Landmark> = [],  // with the latest flight's last
  pub readonly booking: Booking? = none,
  pub readonly home_at: Moment = Moment.epoch(),
  pub readonly rested_at: Moment = Moment.epoch(),
  known_at_release: Size = 0,
}
  claim @known_at_release <= @known.size
  claim @home_at <= @rested_at
  // No bird is ever due to be released while it's away or resting.
  claim if @booking is some(booking) { @rested_at <= booking.at }

pub Bird is store.Row, Equal

pub fn Bird.new(take name: Name, build: Build, temper: Temper) -> Bird {
  claim result.known.is_empty() and result.booking is none
  claim result.build == build and result.temper == temper

  Bird { name, build, temper }
}

pub fn Bird.status(self, now: Moment) -> Status {
  claim (result is :ready) == (@booking is none and @home_at <= now and @rested_at <= now)
  claim (result is :resting) == (@booking is none and @home_at <= now < @rested_at)

  if @booking is some(booking) {
    // The release is flown a moment after it's due, or later if the server was down.
    if now < booking.at { :booked } else { :away }
  } else if now < @home_at {
    :away
  } else if now < @rested_at {
    :resting
  } else {
    :ready
  }
}

// What its owner can tell that it knows, which doesn't change until it's home.
pub fn Bird.known_at(self, now: Moment) -> [Landmark] {
  if now < @home_at { @known[..@known_at_release] } else { @known }
}

// Returns false if the bird isn't ready.
pub fn Bird.book(edit self, take booking: Booking, now: Moment) -> Bool {
  require now <= booking.at
  claim result == (old @booking is none and old @home_at <= now and old @rested_at <= now)
  claim self == if result { Bird { ..old self, booking: old booking } } else { old self }

  if @status(now) is not :ready { return false }
  @booking = booking
  true
}

// Returns false if the bird has no booking, or the time of its release has come.
pub fn Bird.withdraw(edit self, now: Moment) -> Bool {
  if @status(now) is not :booked { return false }
  @booking = none
  true
}

// Records the flight that the bird was booked for.
pub fn Bird.record_flight(edit self, track: [Fix], away_for: Duration, rest: Duration) {
  require @booking is not none, away_for >= 0s, rest >= 0s
  claim old @booking is some(booking) and @home_at == booking.at + away_for
  claim @rested_at == @home_at + rest and @booking is none
  claim @name == old @name and @build == old @build and @temper == old @temper
  claim @known[..@known_at_release] == old @known
  claim every landmark: Landmark {
    @known.has(landmark) == ((old @known).has(landmark) or passes(track, landmark))
  }

  booking = @booking.take() else panic("it's required")
  @home_at = booking.at + away_for
  @rested_at = @home_at + rest
  @known_at_release = @known.size
  @known.extend(newly_passed(track, @known))
}

fn newly_passed(track: [Fix], known: [Landmark]) -> List<Landmark> {
  claim every landmark: Landmark {
    result.has(landmark) == (not known.has(landmark) and passes(track, landmark))
  }

  prove every landmark: Landmark { Landmark.all.has(landmark) }
  Landmark.all.filter(landmark => not known.has(landmark) and passes(track, landmark))
}
