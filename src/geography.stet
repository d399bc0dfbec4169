// The country that the birds fly over. It's flat, and measured in whole meters from the clubhouse
// in Mechelen.
import json { Json }

// This is farther than any bird can fly before its time runs out.
pub type Coordinate = Int where -2_000_000 <= it <= 2_000_000

pub data Point is Json { east: Coordinate, north: Coordinate }

pub const clubhouse = Point { east: 0, north: 0 }

// Every loft is within this many meters of the clubhouse.
pub const club_radius = 20_000

// The square of the distance between two points, for claims.
pub spec fn squared_meters(a: Point, b: Point) -> Int {
  (a.east - b.east) * (a.east - b.east) + (a.north - b.north) * (a.north - b.north)
}

fn Point.squared_distance_to(self, other: Point) -> Int {
  (east, north) = (other.east - @east, other.north - @north)
  east * east + north * north
}

// The distance in a straight line, rounded down to a whole meter.
pub fn Point.distance_to(self, other: Point) -> Int {
  claim is_distance(result, self, other)

  @squared_distance_to(other).isqrt()
}

pub spec fn is_distance(meters: Int, a: Point, b: Point) -> Bool {
  meters >= 0 and meters * meters <= squared_meters(a, b) < (meters + 1) * (meters + 1)
}

pub fn Point.is_within(self, meters: Int, other: Point) -> Bool {
  @squared_distance_to(other) <= meters * meters
}

expect clubhouse.distance_to(Point { east: -3, north: 5 }) == 5
expect clubhouse.is_within(5, Point { east: -3, north: 4 })
expect not clubhouse.is_within(5, Point { east: 1, north: -5 })

// In radians, clockwise from north.
pub fn Point.heading_to(self, other: Point) -> F64 {
  F64(other.east - @east).atan2(F64(other.north - @north))
}

pub fn Point.moved(self, heading: F64, meters: F64) -> Point {
  Point {
    east: @east + whole_meters(meters * heading.sin()),
    north: @north + whole_meters(meters * heading.cos()),
  }
}

fn whole_meters(meters: F64) -> Int { meters.round().to_int() else panic("a step is finite") }

test "moving along the heading to a point reaches it" {
  target = Point { east: each(-3000, 3000), north: each(-4000, 4000) }
  expect clubhouse.moved(clubhouse.heading_to(target), 5000.0) == target
}
