// Opening the baskets: flying a release when it's due, and saving all that came of it.
import random
import ./bird { Bird }
import ./flier { Entrant, Flier }
import ./flight
import ./geography { is_distance }
import ./landmark { Landmark }
import ./release { Entry, Flight, Outcome }
import ./state { State }
import ./track { passes }
import ./wind

// A bird that gives up is brought home this long after its release.
const stray_return = 48h

const least_rest = 6h
const rest_per_minute_of_effort = 45m

// The birds that are booked for a release that hasn't been flown. No route may call this, even to
// pick out the caller's, since the time that it takes would tell them the size of the field.
fn entries(state: State, release_id: Str, site: Landmark) -> List<Entry> {
  claim every entry in result { is_entered(entry, state, release_id, site) }
  claim every j in 0..result.size {
    every i in 0..j { key_of(result[i]) != key_of(result[j]) }
  }

  state.birds
    .all_with_key(it => it.booked_for, release_id)
    .to_list()
    .map((((owner, bird_id), bird)) => entry_of(state, owner, bird_id, bird, site))
}

// The owner of each bird in `entries`. No route may call this either.
pub fn owners(state: State, release_id: Str) -> List<Text> {
  state.birds.all_with_key(it => it.booked_for, release_id).keys().map(((owner, _)) => owner)
}

// One member's part of `entries`. It reads nobody else's rows.
pub fn own_entries(state: State, owner: Str, release_id: Str, site: Landmark) -> List<Entry> {
  claim every entry in result {
    entry.owner == owner and is_entered(entry, state, release_id, site)
  }

  state.birds.all()
    .under(owner)
    .to_list()
    .filter(((_, bird)) => bird.booking?.release == release_id)
    .map((((_, bird_id), bird)) => entry_of(state, owner, bird_id, bird, site))
}

fn entry_of(state: State, owner: Str, bird_id: Str, bird: Bird, site: Landmark) -> Entry {
  loft = state.lofts.get(owner) else panic("a bird's owner has a loft")
  meters = site.position().distance_to(loft.position)
  Entry { owner, loft_name: loft.name, bird_id, bird_name: bird.name, meters }
}

pub fn liberate(edit state: State, id: Str, seed: Int) {
  claim (old state).releases.row(id) is some(due)
    and state.releases.row(id) is some(flown)
    and flown.outcome is some(outcome)
    and flown.site == due.site
    and flown.at == due.at
    and flown.kind == due.kind
    and every flight in outcome.flights { state.has_saved(old state, id, due.site, flight) }
  claim state.releases.differs_only_at((old state).releases, id)
  claim changes_only_by_flying(state, old state, id)

  var release = state.releases.get(id) else panic("a release that's due is there")
  var rng = random.new(seed), flights = List<Flight>()
  field = entries(state, id, release.site)
  weather = wind.draw(edit rng)
  fliers = flight.fly(field.map(entry => entrant(state, entry)), release.site, weather, edit rng)

  for i, flier in take fliers {
    invariant every later in i..field.size {
      identical(state.birds.row(key_of(field[later])), (old state).birds.row(key_of(field[later])))
    }

    invariant every key: (Text, Text) {
      if state.tracks.row(key) is none { (old state).tracks.row(key) is none }
    }

    invariant flights.size == i
    invariant every k in 0..i {
      flights[k].entry == field[k] and state.has_saved(old state, id, release.site, flights[k])
    }

    flights.push(save_flight(edit state, id, release.site, field[i], flier))
  }

  release.outcome = Outcome { wind: weather, flights }
  state.releases.put(id, release)
}

spec fn key_of(entry: Entry) -> (Text, Text) { (entry.owner, entry.bird_id) }

// Whether this bird has flown in the release, and has learned just what it passed there.
spec fn has_flown(after: State, before: State, id: Str, key: (Text, Text)) -> Bool {
  was = before.birds.row(key) else return false
  bird = after.birds.row(key) else return false
  track = after.tracks.row((id, key.1)) else return false
  was.booking is some(booking)
    and booking.release == id
    and bird.booking is none
    and was.rested_at <= bird.rested_at
    and before.tracks.row((id, key.1)) is none
    and every landmark: Landmark {
      bird.known.has(landmark) == (was.known.has(landmark) or passes(track, landmark))
    }
}

spec fn changes_only_by_flying(after: State, before: State, id: Str) -> Bool {
  every key: (Text, Text) {
    identical(after.birds.row(key), before.birds.row(key)) or has_flown(after, before, id, key)
  }
}

// Whether this is the entry's bird as it's stored, bound for its own loft.
spec fn is_entrant(entrant: Entrant, state: State, entry: Entry) -> Bool {
  state.birds.row(key_of(entry)) is some(bird)
    and state.lofts.row(entry.owner) is some(loft)
    and entrant.home == loft.position
    and entrant.known == bird.known
    and entrant.build == bird.build
    and entrant.temper == bird.temper
}

// Whether the entry's bird is booked for this release, and its distance is that of its own loft.
spec fn is_entered(entry: Entry, state: State, release_id: Str, site: Landmark) -> Bool {
  state.birds.row(key_of(entry)) is some(bird)
    and state.lofts.row(entry.owner) is some(loft)
    and bird.booking is some(booking)
    and booking.release == release_id
    and entry.bird_name == bird.name
    and entry.loft_name == loft.name
    and is_distance(entry.meters, site.position(), loft.position)
}

fn save_flight(
  edit state: State,
  id: Str,
  site: Landmark,
  entry: Entry,
  take flier: Flier,
) -> Flight {
  proved require is_entered(entry, state, id, site) and is_entrant(flier.entrant, state, entry)
  proved require flier.track[0].position == site.position()
  claim result.entry == entry and state.has_saved(old state, id, site, result)
  claim result.is_clocked == ((old flier).progress is :home)
  claim state.birds.row(key_of(entry)) is some(bird)
    and bird.rested_at == bird.home_at + rest_after(old flier)
  claim state.birds.differs_only_at((old state).birds, key_of(entry))
  claim state.tracks.differs_only_at((old state).tracks, (id, entry.bird_id))
  claim (old state).tracks.row((id, entry.bird_id)) is none
  claim has_flown(state, old state, id, key_of(entry))

  prove entry.meters == flier.own_meters()
  var bird = booked_bird(state, entry)
  bird.record_flight(flier.track, away_for(flier), rest_after(flier))
  state.birds.put((entry.owner, entry.bird_id), bird)
  flown = Flight { entry, ms: flier.ms(), is_clocked: flier.progress is :home }
  state.tracks.insert((id, entry.bird_id), flier.track)
  flown
}

fn booked_bird(state: State, entry: Entry) -> Bird {
  state.birds.get((entry.owner, entry.bird_id)) else panic("an entry's bird is there")
}

fn entrant(state: State, entry: Entry) -> Entrant {
  claim is_entrant(result, state, entry)

  bird = booked_bird(state, entry)
  loft = state.lofts.get(entry.owner) else panic("a bird's owner has a loft")
  Entrant { home: loft.position, build: bird.build, temper: bird.temper, known: bird.known }
}

fn away_for(flier: Flier) -> Duration {
  if flier.progress is :home { Duration.from_ms(flier.ms()) } else { stray_return }
}

fn rest_after(flier: Flier) -> Duration {
  claim flier.effort.ceil().to_int() is some(minutes) and result == 6h + 45m * minutes

  minutes = flier.effort.ceil().to_int() else panic("effort is at most the minutes flown")
  least_rest + rest_per_minute_of_effort * minutes
}
