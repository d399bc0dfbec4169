import ./bird { Booking }
import ./breed { Build, Temper }
import ./geography { Point }
import ./loft { Loft }
import ./release { Release }
import ./track { Fix }

const sunday = Moment.epoch() + 1000h

// Ann's "blue" and Bo's "red" are booked for a race, and Ann's "idle" isn't.
fn club_before(site: Landmark) -> State {
  var state = State {}
  state.lofts.insert("ann", Loft { name: "Ann's", position: Point { east: 0, north: 0 } })
  state.lofts.insert("bo", Loft { name: "Bo's", position: Point { east: 9_000, north: 9_000 } })
  state.birds.insert(("ann", "idle"), Bird("Idle", :sprinter, :bold))
  for key in [("ann", "blue"), ("bo", "red")] {
    var bird = Bird(key.1, :sprinter, :bold)
    expect bird.book(Booking { release: "race", at: sunday }, sunday)
    state.birds.insert(key, bird)
  }

  state.releases.insert("race", Release { kind: :race, site, at: sunday })
  state
}

fn flights_of(state: State) -> List<Flight> {
  (state.releases.get("race")?.outcome else panic("it has been flown")).flights
}

test "a release flies its own birds, each over its own distance" (seed: Int) {
  var state = club_before(:zaventem)
  liberate(edit state, "race", seed)
  expect flights_of(state).map(it => (it.entry.bird_name, it.entry.meters))
    == [("blue", 14_305), ("red", 24_836)]
  expect state.birds.get(("ann", "idle")) == Bird("Idle", :sprinter, :bold)

  for flown in flights_of(state) {
    bird = booked_bird(state, flown.entry)
    expect bird.booking is none and bird.known.has(:zaventem) and not bird.known.has(:halle)
    expect flown.is_clocked == (bird.home_at == sunday + Duration.from_ms(flown.ms))
    expect bird.rested_at > bird.home_at + 6h
    expect state.tracks.get(("race", flown.entry.bird_id))?.last()?.ms == flown.ms
  }
}

test "each bird is flown as it was bred and trained, to its own loft" (seed: Int) {
  homes = [
    Point { east: -9_000, north: 0 },
    Point { east: 0, north: 0 },
    Point { east: 9_000, north: 0 },
  ]
  var state = State {}, entrants = List<Entrant>()
  for i in 0..9 {
    (owner, build, temper) = ("member {i / 3}", Build.all[(i + i / 3) % 3], Temper.all[i % 3])
    state.lofts.put(owner, Loft { name: owner, position: homes[i / 3] })

    // Each has been trained at a landmark of its own, on the way from Mons.
    learned: Landmark = [
      Landmark.mons,
      :soignies,
      :quenast,
      :halle,
      :beersel,
      :gaasbeek,
      :brussels,
      :atomium,
      :asse,
    ][i]
    var bird = Bird("Bird {i}", build, temper)
    expect bird.book(Booking { release: "training", at: Moment.epoch() }, Moment.epoch())
    bird.record_flight([Fix { ms: 0, position: learned.position() }], away_for: 1h, rest: 6h)
    expect bird.book(Booking { release: "race", at: sunday }, sunday)
    state.birds.insert((owner, "{i}"), bird)
    entrants.push(Entrant { home: homes[i / 3], build, temper, known: [learned] })
  }

  state.releases.insert("race", Release { kind: :race, site: :mons, at: sunday })
  liberate(edit state, "race", seed)

  var rng = random.new(seed)
  weather = wind.draw(edit rng)
  expect state.releases.get("race")?.outcome?.wind == weather
  for i, flier in flight.fly(entrants, :mons, weather, edit rng) {
    expect state.tracks.get(("race", "{i}")) == flier.track
  }
}

test "a bird that gives up is away for two days" {
  // Hardly any bird strays in an ordinary wind, so this sends lost sprinters into the worst one.
  headwind = wind.Wind { from_degrees: 25, meters_per_minute: 300 }
  lost = Entrant { home: Point { east: 0, north: 0 }, build: :sprinter, temper: :bold, known: [] }
  var rng = random.new(1)
  fliers = List.filled_by(50, _ => flight.fly([lost], :melun, headwind, edit rng)[0])
  stray = fliers.first_where(flier => flier.progress is :strayed) else panic("some stray")
  expect away_for(stray) == 48h
}

test "a long race in a tiny flock costs a bird the next Sunday" {
  var state = club_before(:melun)
  liberate(edit state, "race", seed: 1)
  expect state.birds.get(("ann", "blue"))?.status(sunday + 168h) == :resting
}
