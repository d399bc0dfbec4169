import ./bird { Booking }
import ./geography { Point }
import ./loft { Loft }
import ./release { Release }

const sunday = Moment.epoch() + 1000h

// Ann's "blue" and Bo's "red" are booked for a race, and Ann's "idle" isn't.
fn club_before(site: Landmark) -> State {
  var state = State {}
  state.lofts.insert("ann", Loft { name: "Ann's", position: Point { east: 0, north: 0 } })
  state.lofts.insert("bo", Loft { name: "Bo's", position: Point { east: 9_000, north: 9_000 } })
  state.birds.insert(("ann", "idle"), Bird("Idle", :sprinter, :bold))
  for key in [("ann", "blue"), ("bo", "red")] {
    var bird = Bird(key.1, :sprinter, :bold)
    expect bird.book(Booking { release: "race", at: sunday }, sunday)
    state.birds.insert(key, bird)
  }

  state.releases.insert("race", Release { kind: :race, site, at: sunday })
  state
}

fn flights_of(state: State) -> List<Flight> {
  (state.releases.get("race")?.outcome else panic("it has been flown")).flights
}

test "a release flies its own birds, each over its own distance" (seed: Int) {
  var state = club_before(:zaventem)
  liberate(edit state, "race", seed)
  expect flights_of(state).map(it => (it.entry.bird_name, it.entry.meters))
    == [("blue", 14_305), ("red", 24_836)]
  expect state.birds.get(("ann", "idle")) == Bird("Idle", :sprinter, :bold)

  for flown in flights_of(state) {
    bird = booked_bird(state, flown.entry)
    expect bird.booking is none and bird.known.has(:zaventem) and not bird.known.has(:halle)
    expect flown.is_clocked == (bird.home_at == sunday + Duration.from_ms(flown.ms))
    expect bird.rested_at > bird.home_at + 6h
    expect state.tracks.get(("race", flown.entry.bird_id))?.last()?.ms == flown.ms
  }
}

test "a bird that gives up is away for two days" {
  // Hardly any bird strays in an ordinary wind, so this sends lost sprinters into the worst one.
  headwind = wind.Wind { from_degrees: 25, meters_per_minute: 300 }
  lost = Entrant { home: Point { east: 0, north: 0 }, build: :sprinter, temper: :bold, known: [] }
  var rng = random.new(1)
  fliers = List.filled_by(50, _ => flight.fly([lost], :melun, headwind, edit rng)[0])
  stray = fliers.first_where(flier => flier.progress is :strayed) else panic("some stray")
  expect away_for(stray) == 48h
}

test "a long race in a tiny flock costs a bird the next Sunday" {
  var state = club_before(:melun)
  liberate(edit state, "race", seed: 1)
  expect state.birds.get(("ann", "blue"))?.status(sunday + 168h) == :resting
}
