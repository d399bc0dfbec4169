// A member's training flights, which nobody else can see.
import error
import json { Json }
import time { Timestamp }
import server/http { Created, Reply, Request, Response, SignedIn }
import server/verbs { Verbs }
import /src/bird { Booking }
import /src/landmark { Landmark }
import /src/liberation
import /src/release { Release }
import /src/state { State, database }
import ./booking
import ./inputs { PageQuery, Team }
import ./reports { Report, Summary }
import ./stages
import ./tracks { TrackView }

pub fn add_routes(edit router: http.Router<Text>) {
  router.write("POST /trainings", book)
  router.read("GET /trainings", list)
  router.read("GET /trainings/:id", show)
  router.read("GET /trainings/:id/tracks/:bird", show_track)
  router.write("DELETE /trainings/:id", cancel)
}

// Someone else's gets 404, as if it didn't exist.
fn own_training(state: State, owner: Str, id: Str) -> Release {
  claim if succeeds { result.kind is :training(trainer) and trainer == owner }

  release = error.found(state.releases.get(id))
  if release.kind is :training(trainer) and trainer == owner { return release }
  fail error.not_found()
}

// Without `release_at`, the birds are released at once. Unlike a Moment, a Timestamp is never past
// the year 9999, so it can be sent back as RFC 3339.
data NewTraining is Json { birds: Team, site: Landmark, release_at: Timestamp? = none }

fn book(caller: SignedIn<Text>, request: Request, new: NewTraining) -> Response {
  booking.write(request, caller, (state, tx) => {
    at = new.release_at?.moment() else tx.now
    if at < tx.now { fail inputs.in_the_past() }
    inputs.check_site(state, tx.user_id, new.site)

    id = tx.new_id()
    for bird_id in new.birds {
      booking.book(edit state, tx, bird_id, Booking { release: id, at })
    }

    release = Release { kind: :training(tx.user_id), site: new.site, at }
    state.releases.insert(id, release)
    Created(reports.report(state, tx.user_id, id, release, stages.in_change(tx))).respond()
  })
}

data TrainingList { trainings: List<Summary>, next: Text? }
TrainingList is Json { writes_null = true }

// The one that was booked last comes first.
fn list(caller: SignedIn<Text>, request: Request, query: PageQuery) -> TrainingList {
  stages.read(request, (state, as_of) => {
    rows = state.releases.all_with_key(it => it.trainer, caller.id).reversed()
    page = rows.page(
      query.from,
      query.limit,
      (id, release) => reports.summary(state, id, release, as_of),
    )
    TrainingList { trainings: page.items, next: page.next }
  })
}

fn show(caller: SignedIn<Text>, request: Request, id: Str) -> Report {
  stages.read(request, (state, as_of) => {
    reports.report(state, caller.id, id, own_training(state, caller.id, id), as_of)
  })
}

fn show_track(caller: SignedIn<Text>, request: Request, id: Str, bird: Str) -> TrackView {
  now = Clock.now()
  database.read(request, state => {
    tracks.view(state, caller.id, id, own_training(state, caller.id, id), bird, now)
  })
}

fn cancel(caller: SignedIn<Text>, request: Request, id: Str) -> Response {
  booking.write(request, caller, (state, tx) => {
    release = own_training(state, tx.user_id, id)
    if release.outcome is not none or release.at <= tx.now { fail booking.released() }

    for entry in liberation.own_entries(state, tx.user_id, id, release.site) {
      booking.withdraw(edit state, tx, entry.bird_id, Booking { release: id, at: release.at })
    }

    state.releases.remove(id)
    http.empty(204)
  })
}
