// Ranking by average speed. Nothing here is rounded, except the speed that's shown.

pub type Meters = Int where 1 <= it <= 10_000_000
pub type Milliseconds = Int where 1 <= it <= 10_000_000_000

// The distance from the release to a bird's own loft, and the time that the bird took.
pub data Clocking { meters: Meters, ms: Milliseconds }

pub type MetersPerMinute = Decimal(3)

// Rounded down, so two birds may show the same speed and still have different places.
pub fn Clocking.speed(self) -> MetersPerMinute {
  claim result.units * @ms <= @meters * 60_000 * 1_000 < (result.units + 1) * @ms

  MetersPerMinute.units(@meters * 60_000_000 / @ms)
}

// Compares the two fractions by multiplying them out.
fn Clocking.is_faster_than(self, other: Clocking) -> Bool {
  @meters * other.ms > other.meters * @ms
}

// A bird's place in a field that it's part of. Birds of equal speed share a place, and the places
// that they'd have filled are skipped, as in 1, 1, 3.
pub fn Clocking.place_in(self, field: [Clocking]) -> Int {
  claim result == 1 + field.count(other => other.meters * @ms > @meters * other.ms)

  1 + field.count(other => other.is_faster_than(self))
}

// Of any two birds in a race, one is placed ahead exactly when its average speed is higher.
pub proof fn only_speed_decides(a: Clocking, b: Clocking, field: [Clocking]) {
  require field.has(a), field.has(b)
  claim (a.place_in(field) < b.place_in(field)) == (a.meters * b.ms > b.meters * a.ms)
}

// A loft that's `times` as far away loses nothing if its bird takes `times` as long.
pub proof fn nearer_gains_nothing(near: Clocking, far: Clocking, times: Int, field: [Clocking]) {
  require far.meters == near.meters * times, far.ms == near.ms * times
  claim near.place_in(field) == far.place_in(field)
}
