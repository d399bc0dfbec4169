// Opening the baskets: flying a release when it's due, and saving all that came of it.
import random
import server/http
import server/jobs
import ./bird { Bird }
import ./flier { Entrant, Flier }
import ./flight
import ./landmark { Landmark }
import ./release { Entry, Flight, Outcome }
import ./state { State, database }
import ./wind

// A bird that gives up is brought home this long after its release.
const stray_return = 48h

const least_rest = 6h
const rest_per_minute_of_effort = 45m

// A release that fell due while the server was down is flown when it starts, as of its own time.
pub fn add_job(edit router: http.Router<Text>) {
  router.background(() => {
    jobs.when_due(
      database,
      state => state.releases.times(it => it.due),
      (state, _, id) => {
        liberate(edit state, id, seed: Random.below(Int.max_value()))
      },
    )
  })
}

// The birds that are booked for a release that hasn't been flown.
pub fn entries(state: State, release_id: Str, site: Landmark) -> List<Entry> {
  state.birds
    .all_with_key(it => it.booked_for, release_id)
    .to_list()
    .map((((owner, bird_id), bird)) => {
      loft = state.lofts.get(owner) else panic("a bird's owner has a loft")
      meters = site.position().distance_to(loft.position)
      Entry { owner, loft_name: loft.name, bird_id, bird_name: bird.name, meters }
    })
}

pub fn liberate(edit state: State, id: Str, seed: Int) {
  var release = state.releases.get(id) else panic("a release that's due is there")
  var rng = random.new(seed), flights = List<Flight>()
  field = entries(state, id, release.site)
  weather = wind.draw(edit rng)
  fliers = flight.fly(field.map(entry => entrant(state, entry)), release.site, weather, edit rng)

  for i, flier in take fliers {
    entry = field[i]
    var bird = booked_bird(state, entry)
    bird.record_flight(flier.track, away_for(flier), rest_after(flier))
    state.birds.put((entry.owner, entry.bird_id), bird)
    flights.push(Flight { entry, ms: flier.ms(), is_clocked: flier.progress is :home })
    state.tracks.insert((id, entry.bird_id), flier.track)
  }

  release.outcome = Outcome { wind: weather, flights }
  state.releases.put(id, release)
}

fn booked_bird(state: State, entry: Entry) -> Bird {
  state.birds.get((entry.owner, entry.bird_id)) else panic("an entry's bird is there")
}

fn entrant(state: State, entry: Entry) -> Entrant {
  bird = booked_bird(state, entry)
  loft = state.lofts.get(entry.owner) else panic("a bird's owner has a loft")
  Entrant { home: loft.position, build: bird.build, temper: bird.temper, known: bird.known }
}

fn away_for(flier: Flier) -> Duration {
  if flier.progress is :home { Duration.from_ms(flier.ms()) } else { stray_return }
}

fn rest_after(flier: Flier) -> Duration {
  claim flier.effort.ceil().to_int() is some(minutes) and result == 6h + 45m * minutes

  minutes = flier.effort.ceil().to_int() else panic("effort is at most the minutes flown")
  least_rest + rest_per_minute_of_effort * minutes
}
