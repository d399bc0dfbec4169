// The club's races: the program, entries and results.
import error
import json { Json }
import time { Date }
import server/http { Created, Reply, Request, Response, SignedIn }
import server/verbs { Verbs }
import /src/bird { Booking }
import /src/calendar { Fixture, Season }
import /src/release { Release, max_entries_per_loft }
import /src/state { State, database }
import ./booking
import ./inputs { SeasonQuery }
import ./reports { Report, Summary }
import ./stages { AsOf }
import ./tracks { TrackView }

pub fn add_routes(edit router: http.Router<Text>) {
  router.read("GET /races", list)
  router.read("GET /races/next", show_next)
  router.read("GET /races/:day", show)
  router.read("GET /races/:day/tracks/:bird", show_track)
  router.write("POST /races/:day/entries", add_entry)
  router.write("DELETE /races/:day/entries/:bird", withdraw)
}

// A race is saved with its first entry, by hand or by plan. Until then it's only in the calendar.
pub fn race_of(state: State, fixture: Fixture) -> Release {
  race = state.releases.get(fixture.id())
    else Release { kind: :race, site: fixture.site, at: fixture.at }
  if race.kind is not :race { panic("a training flight's id isn't a date") }
  race
}

pub fn fixture_on(day: Date) -> Fixture { error.found(calendar.fixture_on(day)) }

data Program is Json { season: Season, races: List<Summary> }

fn list(_: SignedIn<Text>, request: Request, query: SeasonQuery) -> Program {
  stages.read(request, (state, as_of) => {
    season = query.or_current(as_of.now)
    races = calendar.fixtures_of(season).map(fixture => {
      reports.summary(state, fixture.id(), race_of(state, fixture), as_of)
    })

    Program { season, races }
  })
}

fn report(state: State, viewer: Str, fixture: Fixture, as_of: AsOf) -> Report {
  reports.report(state, viewer, fixture.id(), race_of(state, fixture), as_of)
}

fn show_next(caller: SignedIn<Text>, request: Request) -> Report {
  stages.read(request, (state, as_of) => {
    report(state, caller.id, calendar.next_fixture(as_of.now), as_of)
  })
}

fn show(caller: SignedIn<Text>, request: Request, day: Date) -> Report {
  fixture = fixture_on(day)
  stages.read(request, (state, as_of) => report(state, caller.id, fixture, as_of))
}

fn show_track(caller: SignedIn<Text>, request: Request, day: Date, bird: Str) -> TrackView {
  (fixture, now) = (fixture_on(day), Clock.now())
  database.read(request, state => {
    tracks.view(state, caller.id, fixture.id(), race_of(state, fixture), bird, now)
  })
}

data NewEntry is Json { bird: Text }

fn add_entry(caller: SignedIn<Text>, request: Request, day: Date, new: NewEntry) -> Response {
  fixture = fixture_on(day)
  booking.write(request, caller, (state, tx) => {
    (id, race) = (fixture.id(), race_of(state, fixture))

    // A race can have an outcome before its time if the machine's clock has been set back.
    if race.at <= tx.now or race.outcome is not none { fail booking.released() }

    if calendar.next_fixture(tx.now).day != day {
      fail error.conflict("Only the next race is open for entries.", code: "not_open")
    }

    booking.book(edit state, tx, new.bird, Booking { release: id, at: race.at })
    if state.team_size(tx.user_id, id) > max_entries_per_loft {
      fail error.conflict("Your loft has entered all the birds that it may.", code: "team_full")
    }

    if not state.releases.has(id) { state.releases.insert(id, race) }
    Created(reports.report(state, tx.user_id, id, race, stages.in_change(tx))).respond()
  })
}

fn withdraw(caller: SignedIn<Text>, request: Request, day: Date, bird: Str) -> Response {
  fixture = fixture_on(day)
  booking.write(request, caller, (state, tx) => {
    at = race_of(state, fixture).at
    if at <= tx.now { fail booking.released() }

    booking.withdraw(edit state, tx, bird, Booking { release: fixture.id(), at })
    http.empty(204)
  })
}
