import ./breed { Build }
import ./geography { Point, clubhouse }

const calm = Wind { from_degrees: 0, meters_per_minute: 0 }

fn bird(home: Point, known: [Landmark], build: Build = :all_rounder) -> Entrant {
  Entrant { home, build, known: copy known }
}

fn fly_seeded(entrants: [Entrant], site: Landmark, seed: Int, wind: Wind = calm) -> List<Flier> {
  var rng = random.new(seed)
  fly(entrants, site, wind, edit rng)
}

fn Flier.ms(self) -> Int { @track[@track.size - 1].ms }

// The total time of twenty flights alone, which evens out form and luck.
fn usual_ms(entrant: Entrant, site: Landmark, wind: Wind = calm) -> Int {
  List.filled_by(20, seed => fly_seeded([entrant], site, seed, wind)[0].ms()).sum()
}

test "a bird with its bearings flies straight home" {
  // It's 14.3 km, which is 11 minutes and 26 seconds at top speed.
  flier = fly_seeded([bird(clubhouse, [:zaventem])], :zaventem, each(0..10))[0]
  expect flier.progress is :home and 675_000 < flier.ms() < 705_000
  expect flier.track[0].recognized == :zaventem
  expect flier.track.all(fix => 0 <= fix.position.east <= 400)
}

test "a bird that knows the country is faster than one that doesn't" {
  expect usual_ms(bird(clubhouse, Landmark.all), :quievrain) * 104
    < usual_ms(bird(clubhouse, []), :quievrain) * 100
}

test "a sprinter is the fastest over a short way, and a stayer over a long one" {
  (sprinter, stayer) =
    (bird(clubhouse, Landmark.all, :sprinter), bird(clubhouse, Landmark.all, :stayer))
  expect usual_ms(sprinter, :halle) < usual_ms(stayer, :halle)
  expect usual_ms(stayer, :melun) < usual_ms(sprinter, :melun)
}

test "a spent bird that's lost in a headwind gives up" {
  headwind = Wind { from_degrees: 25, meters_per_minute: 300 }
  fliers = List.filled_by(
    200,
    seed => fly_seeded([bird(clubhouse, [], :sprinter)], :melun, seed, headwind)[0],
  )
  strays = fliers.filter(flier => flier.progress is :strayed)
  expect 0 < strays.size < 200

  // Melun is 306.1 km away, which takes over 437 minutes at 700 meters a minute.
  expect strays.all(stray => stray.ms() == 438 * 60_000)
}

type Offset = Int where -14_000 <= it <= 14_000
data Sample { east: Offset, north: Offset, build: Build, known: List<Landmark> }

test "every track runs from the release, with no jumps, and a landing is at home" (
  samples: List<Sample>,
  site: Landmark,
  seed: Int,
) {
  var rng = random.new(seed)
  entrants = samples.map(it => bird(Point { east: it.east, north: it.north }, it.known, it.build))
  for i, flier in fly(entrants, site, wind.draw(edit rng), edit rng) {
    fixes = flier.track
    expect fixes[0].position == site.position() and fixes[0].ms == 0
    expect flier.progress is not :flying
    if flier.progress is :home { expect fixes[fixes.size - 1].position == entrants[i].home }

    for at in 1..fixes.size {
      // Nothing is faster than a sprinter on its best day, with the strongest wind behind it.
      meters = fixes[at - 1].position.distance_to(fixes[at].position)
      ms = fixes[at].ms - fixes[at - 1].ms
      expect ms <= 60_000 and meters * 60_000 <= 1_628 * ms
    }
  }
}
