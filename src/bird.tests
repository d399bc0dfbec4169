import ./geography { Point }

const monday = Moment.epoch() + 1000h
const sunday = monday + 144h
const race = Booking { release: "race", at: sunday }

fn booked_bird() -> Bird {
  var bird = Bird("Blue", :stayer, :bold)
  expect bird.book(race, monday)
  bird
}

// It's 4,000 meters from Mechelen, and 4,001 from Halle.
const glimpses: List<Fix> = [
  Fix { ms: 0, position: Point { east: -16_900, north: -36_501 } },
  Fix { ms: 60_000, position: Point { east: -4_000, north: 0 } },
]

test "a bird is booked, away, resting and then ready again" {
  var bird = booked_bird()
  expect bird.status(sunday - 1ms) is :booked and bird.status(sunday) is :away

  bird.record_flight(glimpses, away_for: 2h, rest: 30h)
  expect bird.status(sunday + 2h - 1ms) is :away and bird.status(sunday + 2h) is :resting
  expect bird.status(sunday + 32h - 1ms) is :resting and bird.status(sunday + 32h) is :ready
}

test "only a bird that's ready can be booked" {
  var bird = booked_bird()
  next = Booking { release: "next", at: sunday + 168h }
  expect not bird.book(next, monday) and bird.booking == race

  bird.record_flight(glimpses, away_for: 2h, rest: 30h)
  expect not bird.book(next, sunday + each(0h, 1h, 2h, 32h - 1ms))
  expect bird.book(next, sunday + 32h)
}

test "a bird can be withdrawn until its release" {
  var bird = booked_bird()
  expect not bird.withdraw(sunday)
  expect bird.withdraw(sunday - 1ms) and bird.status(sunday) is :ready
  expect not bird.withdraw(monday)
}

test "a bird learns what it saw, once, and its owner finds out when it's home" {
  var bird = booked_bird()
  bird.record_flight(glimpses, away_for: 2h, rest: 0h)
  expect bird.known_at(sunday + 1h).is_empty() and bird.known_at(sunday + 2h) == [:mechelen]

  expect bird.book(Booking { release: "next", at: sunday + 3h }, sunday + 2h)
  bird.record_flight(glimpses, away_for: 2h, rest: 0h)
  expect bird.known == [:mechelen] and bird.known_at(sunday + 4h) == [:mechelen]
}
