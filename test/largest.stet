// Runs the largest race through the built server: 200 lofts of 10 birds from Melun. A script can't
// wait for Sunday, so this saves the entries as of a past December, along with a whole season of
// results. The server then finds the race overdue when it starts. Each loft's other 10 birds are
// entered for a race in the far future, where they're still a secret.
import exec
import json { Json }
import tasks
import web
import server/rules
import server/saved_state
import server/saved_state_disk
import /src/bird { Bird, Booking }
import /src/breed { Build, Temper }
import /src/calendar { Fixture }
import /src/geography { Point }
import /src/loft { Loft }
import /src/release { Entry, Flight, Outcome, Release }
import /src/state { max_lofts }
import /src/wind { Wind }
import ./backdated { add_member, database, longest_name }
import ./built_server

const team_size = 10

data Line is Json { bird_id: Text, place: Int? }
data Race is Json { stage: Text, birds: List<Line> }
data Row is Json { races: Int }
data League is Json { standings: List<Row> }
data Fix is Json { east: Int }
data Track is Json { fixes: List<Fix> }

fn save_entries(owners: [Text], race: Fixture) {
  for i, owner in owners {
    database.change(rules.no_caller(), (state, tx) => {
      position = Point { east: i % 15 * 2_000 - 14_000, north: i / 15 * 2_000 - 13_000 }
      state.lofts.put(owner, Loft { name: longest_name("Loft {i}"), position })
      for n in 0..team_size {
        var bird = Bird(longest_name("Bird {n}"), Build.all[n % 3], Temper.all[i % 3])
        if not bird.book(Booking { release: race.id(), at: race.at }, race.at) { panic("it's new") }
        state.birds.insert((owner, tx.new_id()), bird)
      }
    })
  }

  database.change(rules.no_caller(), (state, _) => {
    state.releases.insert(race.id(), Release { kind: :race, site: race.site, at: race.at })
  })
}

fn save_results(race: Fixture) {
  flights = List.filled_by(max_lofts * team_size, i => {
    owner = "member-{i % max_lofts}"
    entry = Entry { owner, loft_name: owner, bird_id: "{i}", bird_name: "{i}", meters: 90_000 + i }
    Flight { entry, ms: 4_000_000 + i * 7_919 % 1_000_000, is_clocked: true }
  })

  outcome = Outcome { wind: Wind { from_degrees: 0, meters_per_minute: 0 }, flights }
  database.change(rules.no_caller(), (state, _) => {
    state.releases.insert(race.id(), Release { kind: :race, site: race.site, at: race.at, outcome })
  })
}

fn timed<T: Json + Owned>(what: Literal, api: web.Client, path: Url) -> T {
  began = Clock.monotonic()
  reply = api.get_json<T>(path)
  Log.line("{what} took {Clock.monotonic() - began}")
  reply
}

fn reply_time(api: web.Client, path: Url) -> Duration {
  began = Clock.monotonic()
  _ = api.get_json<json.Tree>(path)
  Clock.monotonic() - began
}

// This compares the quickest of many replies, since a busy machine only makes some of them slower.
fn check_equally_quick(api: web.Client, entered: Url, empty: Url) {
  var with_entries = 1h, without = 1h
  for _ in 0..300 {
    with_entries = min(with_entries, reply_time(api, entered))
    without = min(without, reply_time(api, empty))
  }

  Log.line("a reply took {with_entries} with secret entries, and {without} with none")
  if with_entries > without * 3 {
    panic("a reply's time shows how many birds rivals have entered")
  }
}

fn main() {
  melun = calendar.fixtures_of(2023)[3]
  to_come = calendar.fixtures_of(3000)
  with saved_state.Store = saved_state_disk.open_in(database, "data") {
    owners = List.filled_by(max_lofts, i => {
      database.change(rules.no_caller(), (_, tx) => add_member(edit tx, "member{i}"))
    })

    save_entries(owners, melun)
    save_entries(owners, to_come[0])
    for race in calendar.fixtures_of(2022) { save_results(race) }
    database.close()
  }

  server = built_server.start()

  // Signing up is a change, so it may wait while the race is flown.
  began = Clock.monotonic()
  api = built_server.join()
  while api.get_json<Race>("/races/{melun.id()}").stage != "finished" {
    if Clock.monotonic() - began > 60s { panic("the race wasn't flown") }
    _ = tasks.sleep(100ms)
  }

  Log.line("the race took {Clock.monotonic() - began}")
  birds = timed<Race>("the sheet", api, "/races/{melun.id()}").birds
  if birds.size != max_lofts * team_size or birds[0].place != 1 { panic("the sheet is wrong") }

  track = timed<Track>("a track", api, "/races/{melun.id()}/tracks/{birds[birds.size - 1].bird_id}")
  if track.fixes.size < 180 { panic("the track is too short") }

  standings = timed<League>("the standings", api, "/standings?season=2022").standings
  if standings.size != max_lofts or standings[0].races != 17 { panic("the standings are wrong") }

  _ = timed<json.Tree>("the program", api, "/races?season=2022")
  _ = timed<json.Tree>("the lofts", api, "/lofts")

  check_equally_quick(api, "/races/{to_come[0].id()}", "/races/{to_come[1].id()}")
  check_equally_quick(api, "/races?season=3000", "/races?season=3001")
  _ = exec.stop(server, :term, 10s)
}
