import ./geography { clubhouse }

const calm = Wind { from_degrees: 0, meters_per_minute: 0 }

fn released(home: Point, known: [Landmark], site: Landmark, edit rng: Rng) -> Flier {
  Flier(Entrant { home, build: :all_rounder, temper: :steady, known: copy known }, site, edit rng)
}

fn Flier.advance_alone(edit self, edit rng: Rng) {
  @advance(0, Flock { leader: 0 }, @intent(), calm, edit rng)
}

test "a bird heads straight home for 12 minutes after it last saw a landmark that it knows" (
  seed: Int,
) {
  var rng = random.new(seed), flier = released(clubhouse, [:melun], :melun, edit rng)
  var straight_minutes = List<Int>()
  for minute in 0..30 {
    intent = flier.intent()
    expect intent.knows_way == (intent.heading == flier.last_fix().position.heading_to(clubhouse))
    if intent.knows_way { straight_minutes.push(minute) }
    flier.advance_alone(edit rng)
  }

  // Three minutes take it under 3,900 meters from Melun, and four over 4,900.
  expect flier.track.find_last_where(fix => fix.recognized == :melun) == 3
  expect straight_minutes == List.filled_by(3 + 12, minute => minute)
}

test "a bird that knows nothing gets its bearings 4,000 meters from its loft" {
  var rng = random.new(1)
  expect released(Point { east: 0, north: 4_000 }, [], :mechelen, edit rng).intent().knows_way
  expect not released(Point { east: 1, north: 4_000 }, [], :mechelen, edit rng).intent().knows_way
}

test "a whole minute in a large flock costs a follower little over half, and its leader 1" {
  (size, followers_effort) = each((8, 0.5625), (32, 0.515625))
  flock = Flock { leader: 0, followers: List.filled_by(size - 1, i => i + 1) }
  for (me, effort) in [(0, 1.0), (size - 1, followers_effort)] {
    var rng = random.new(1), flier = released(clubhouse, [:melun], :melun, edit rng)
    flier.advance(me, flock, flier.intent(), calm, edit rng)
    expect flier.ms() == 60_000 and flier.effort == effort
  }
}

test "a landing time is rounded up to a millisecond" {
  // At 1,255 meters a minute, these take 47,904.38 and 47,952.19 ms, and exactly 48,000.
  (meters, ms) = each((1_002, 47_905), (1_003, 47_953), (1_004, 48_000))
  var rng = random.new(1)
  var flier = released(Point { east: 0, north: meters }, [], :mechelen, edit rng)
  flier.form = 1.0
  flier.advance_alone(edit rng)
  expect flier.progress is :home and flier.ms() == ms
}

test "a bird that would land too late to average 700 meters a minute gives up" {
  // Its 7,350 meters allow it ten and a half minutes. It's been lost for ten, and in another half
  // it can fly 627.5 meters.
  (meters_left, progress, ms) =
    each((627, Progress.home, 629_977), (628, Progress.strayed, 660_000))
  var rng = random.new(1)
  var flier = released(Point { east: 0, north: 7_350 }, [], :mechelen, edit rng)
  flier.form = 1.0
  flier.track.push(Fix { ms: 600_000, position: Point { east: 0, north: 7_350 - meters_left } })
  flier.advance_alone(edit rng)
  expect flier.progress == progress and flier.ms() == ms
}
