// What a member is shown of one bird's flight.
import error
import json { Json }
import /src/geography { Coordinate }
import /src/landmark { Landmark }
import /src/release { Entry, Flight, Release }
import /src/sheet
import /src/state { State }
import /src/track { Fix }

pub data Racer { bird_id: Text, bird: Text, loft: Text }

pub data FixView {
  at: Moment,
  east: Coordinate,
  north: Coordinate,
  flock_size: Int,
  following: Racer?,
  recognized: Landmark?,
}

pub data TrackView is Json { racer: Racer, fixes: List<FixView> }

pub fn view(
  state: State,
  viewer: Str,
  id: Str,
  release: Release,
  bird_id: Str,
  now: Moment,
) -> TrackView {
  flights = error.found(release.outcome).flights
  entry = error.found(flights.first_where(flight => flight.entry.bird_id == bird_id)).entry
  track = state.tracks.get((id, bird_id)) else panic("a track is saved with its outcome")
  so_far(viewer, flights, entry, track, release.at, now)
}

// Only the bird's owner sees what it recognized, as that comes of its training.
pub fn so_far(
  viewer: Str,
  flights: [Flight],
  entry: Entry,
  track: [Fix],
  release_at: Moment,
  now: Moment,
) -> TrackView {
  claim every fix in result.fixes { fix.recognized is none or viewer == entry.owner }

  // It's the track so far, fix for fix, with each leader's own names and each flock's whole size.
  spec flown = track.filter(fix => fix.ms <= (now - release_at).ms())
  claim names(result.racer, entry) and result.fixes.size == flown.size
  claim every i, fix in flown { shows(result.fixes[i], fix, flights, release_at) }

  fixes = sheet.track_at(track, (now - release_at).ms()).map(fix => FixView {
    at: release_at + Duration.from_ms(fix.ms),
    east: fix.position.east,
    north: fix.position.north,
    flock_size: fix.flock_size,
    following: fix.following.map(leader => racer(flights[leader].entry)),
    recognized: if entry.owner == viewer { fix.recognized } else { none },
  })

  TrackView { racer: racer(entry), fixes }
}

spec fn shows(shown: FixView, fix: Fix, flights: [Flight], release_at: Moment) -> Bool {
  shown.at == release_at + Duration.from_ms(fix.ms)
    and shown.east == fix.position.east
    and shown.north == fix.position.north
    and shown.flock_size == fix.flock_size
    and if fix.following is some(leader) {
      leader < flights.size
        and shown.following is some(named)
        and names(named, flights[leader].entry)
    } else {
      shown.following is none
    }
}

spec fn names(shown: Racer, entry: Entry) -> Bool {
  shown.bird_id == entry.bird_id and shown.bird == entry.bird_name and shown.loft == entry.loft_name
}

fn racer(entry: Entry) -> Racer {
  Racer { bird_id: entry.bird_id, bird: entry.bird_name, loft: entry.loft_name }
}
