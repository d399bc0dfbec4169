// The wind, which is the same everywhere for the whole of a release.
import json { Json }
import random { Rng }

// In meters per minute. It's far below a spent bird's speed, so no bird is blown backward.
const strongest = 300

pub data Wind is Json { from_degrees: Int, meters_per_minute: Int }

pub fn draw(edit rng: Rng) -> Wind {
  Wind { from_degrees: rng.below(360), meters_per_minute: rng.below(strongest + 1) }
}

// How much the wind adds to a bird's speed. A heading is in radians, clockwise from north.
pub fn Wind.push_along(self, heading: F64) -> F64 {
  -F64(@meters_per_minute) * (heading - F64(@from_degrees).to_radians()).cos()
}

expect Wind { from_degrees: 180, meters_per_minute: 100 }.push_along(0.0) == 100.0
expect Wind { from_degrees: 0, meters_per_minute: 100 }.push_along(0.0) == -100.0
