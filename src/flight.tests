import ./breed { Build, Temper }
import ./geography { Point, clubhouse }
import ./track { passes }

const calm = Wind { from_degrees: 0, meters_per_minute: 0 }

fn bird(home: Point, known: [Landmark], build: Build = :all_rounder) -> Entrant {
  Entrant { home, build, temper: :steady, known: copy known }
}

fn fly_seeded(entrants: [Entrant], site: Landmark, seed: Int, wind: Wind = calm) -> List<Flier> {
  var rng = random.new(seed)
  fly(entrants, site, wind, edit rng)
}

// The total time of twenty flights alone, which evens out form and luck.
fn usual_ms(entrant: Entrant, site: Landmark, wind: Wind = calm) -> Int {
  List.filled_by(20, seed => fly_seeded([entrant], site, seed, wind)[0].ms()).sum()
}

test "a bird with its bearings flies straight home" {
  // It's 14.3 km, which is 11 minutes and 24 seconds at top speed.
  flier = fly_seeded([bird(clubhouse, [:zaventem])], :zaventem, each(0..10))[0]
  expect flier.progress is :home and 675_000 < flier.ms() < 705_000
  expect flier.track[0].recognized == :zaventem
  expect flier.track.all(fix => 0 <= fix.position.east <= 400)
}

test "a bird that knows the country is faster than one that doesn't" {
  expect usual_ms(bird(clubhouse, Landmark.all), :quievrain) * 104
    < usual_ms(bird(clubhouse, []), :quievrain) * 100
}

test "a sprinter is the fastest over a short way, and a stayer over a long one" {
  (sprinter, stayer) =
    (bird(clubhouse, Landmark.all, :sprinter), bird(clubhouse, Landmark.all, :stayer))
  expect usual_ms(sprinter, :halle) < usual_ms(stayer, :halle)
  expect usual_ms(stayer, :melun) < usual_ms(sprinter, :melun)
}

test "a spent bird that's lost in a headwind gives up" {
  headwind = Wind { from_degrees: 25, meters_per_minute: 300 }
  fliers = List.filled_by(
    200,
    seed => fly_seeded([bird(clubhouse, [], :sprinter)], :melun, seed, headwind)[0],
  )
  strays = fliers.filter(flier => flier.progress is :strayed)
  expect 0 < strays.size < 200

  // Melun is 306.1 km away, which takes over 437 minutes at 700 meters a minute.
  expect strays.all(stray => stray.ms() == 438 * 60_000)
}

test "flying in a flock saves effort" {
  entrant = bird(clubhouse, Landmark.all)
  alone = fly_seeded([entrant], :noyon, 1)[0]
  together = fly_seeded(List.filled(10, entrant), :noyon, 1)
  expect together.all(flier => flier.effort < alone.effort * 0.8 and flier.ms() < alone.ms())
}

test "a large release for one loft flies its first minute behind one leader" {
  size = each(40, 2_000)
  fliers = fly_seeded(List.filled(size, bird(clubhouse, [:zaventem])), :zaventem, 1)
  leader = fliers.find_where(flier => flier.track[1].following is none) else panic("one leads")
  expect fliers.count(flier => flier.track[1].following == leader) == size - 1
  expect fliers.all(flier => flier.track[1].flock_size == size)
}

const west = Point { east: -17_000, north: 4_000 }
const east = Point { east: 17_000, north: 5_000 }

// Flies a bird of the eastern loft with three guides from the western one.
fn fly_with_rivals(known: [Landmark], seed: Int) -> Flier {
  guides = List.filled(3, bird(west, Landmark.all))
  fly_seeded([bird(east, known)] + guides, :halle, seed)[0]
}

test "a flock drags a bird that knows nothing to someone else's loft" {
  expect fly_with_rivals([], each(0..10)).track.any(fix => fix.position.is_within(4_000, west))
}

test "a bird breaks away where it recognizes the way home, and not before" {
  seed = each(0..10)
  flier = fly_with_rivals([:asse], seed)
  at = flier.track.find_where(fix => fix.recognized == :asse) else panic("the guides pass Asse")
  expect flier.track[1..=at].all(fix => fix.following is not none)
  expect flier.track[at + 1].position.east > flier.track[at].position.east + 500
  expect flier.progress is :home and flier.ms() < fly_with_rivals([], seed).ms()
}

test "a bold bird leaves a flock that's drifting off its line first, and a loyal one last" {
  seed = each(0..10)
  guides = List.filled(3, bird(west, Landmark.all, :sprinter))
  [bold, steady, loyal] = [Temper.bold, :steady, :loyal].map(temper => {
    follower = Entrant { ..bird(clubhouse, Landmark.all, :stayer), temper }
    track = fly_seeded([follower] + guides, :saint_quentin, seed)[0].track
    track.count(fix => fix.following is not none)
  }) else panic("there are three")

  expect bold < steady < loyal
}

test "knowing landmarks that never come in sight changes nobody's flight" (seed: Int) {
  plain = fly_seeded([bird(east, [:halle]), bird(west, [])], :mons, seed)
  unseen = Landmark.all.filter(landmark => not plain.any(flier => passes(flier.track, landmark)))
  learned = fly_seeded([bird(east, unseen + [:halle]), bird(west, unseen)], :mons, seed)
  expect learned.map(flier => flier.track) == plain.map(flier => flier.track)
}

test "a release with no birds ends" { expect fly_seeded([], :melun, 0).is_empty() }

type Offset = Int where -14_000 <= it <= 14_000
data Sample { east: Offset, north: Offset, build: Build, known: List<Landmark> }

test "every track runs from the release, with no jumps, and a landing is at home" (
  samples: List<Sample>,
  site: Landmark,
  seed: Int,
) {
  var rng = random.new(seed)
  entrants = samples.map(it => bird(Point { east: it.east, north: it.north }, it.known, it.build))
  fliers = fly(entrants, site, wind.draw(edit rng), edit rng)
  for i, flier in fliers {
    fixes = flier.track
    expect fixes[0].position == site.position() and fixes[0].ms == 0
    expect flier.progress is not :flying
    if flier.progress is :home { expect fixes[fixes.size - 1].position == entrants[i].home }

    for at in 1..fixes.size {
      // Nothing is faster than a sprinter on its best day, with the strongest wind behind it.
      meters = fixes[at - 1].position.distance_to(fixes[at].position)
      ms = fixes[at].ms - fixes[at - 1].ms
      expect ms <= 60_000 and meters * 60_000 <= 1_608 * ms

      // A follower is where its leader is, unless the leader has just landed.
      if fixes[at].following is some(leader) {
        ahead = fliers[leader].track[at].position
        expect ahead == fixes[at].position or ahead == entrants[leader].home
      }
    }
  }
}
