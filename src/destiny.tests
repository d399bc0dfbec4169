// A program for secrets.tests. It flies a stopped server's releases with a fixed seed, and can then
// change how each flight that's still in the air will end, leaving all that has happened so far.
import server/rules
import server/saved_state
import server/saved_state_disk
import ./landmark { Landmark }
import ./liberation { liberate }
import ./state { State, database }
import ./track { Fix }

pub fn fly_releases(has_other_future: Bool) {
  with saved_state.Store = saved_state_disk.open_in(database, "data") {
    database.change(rules.no_caller(), (state, tx) => {
      for (id, release) in state.releases.all().to_list() {
        if release.outcome is not none { continue }
        before = copy state
        liberate(edit state, id, seed: 1)
        if has_other_future { change_future(edit state, before, id, tx.now) }
      }
    })

    database.close()
  }
}

// Each bird that's still out turns for Antwerp, gives up there, and needs a longer rest.
fn change_future(edit state: State, before: State, id: Str, now: Moment) {
  var release = state.releases.get(id) else panic("it has been flown")
  edit outcome = release.outcome else panic("it has been flown")
  elapsed_ms = (now - release.at).ms()
  for edit flight in outcome.flights {
    if flight.ms <= elapsed_ms { continue }
    flight.ms += 3_600_000
    flight.is_clocked = false

    key = (flight.entry.owner, flight.entry.bird_id)
    var track = state.tracks.get((id, key.1)) else panic("it has been flown")
    track.retain(fix => fix.ms <= elapsed_ms)
    track.push(Fix { ms: flight.ms, position: Landmark.antwerp.position() })
    state.tracks.put((id, key.1), track)

    var bird = before.birds.get(key) else panic("it was booked")
    bird.record_flight(track, away_for: 48h, rest: 200h)
    state.birds.put(key, bird)
  }

  state.releases.put(id, release)
}
