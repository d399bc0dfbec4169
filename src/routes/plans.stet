// A member's plans for the weeks ahead, which nobody else can see.
import error
import json { Json }
import time { Date, Timestamp }
import server/http { Created, Reply, Request, Response, SignedIn }
import server/verbs { Verbs }
import /src/landmark { Landmark }
import /src/outlook { Outlook }
import /src/plan { Fate, Pick, Plan }
import /src/state { State, database, max_recent_plans, max_upcoming_plans }
import ./inputs { PageQuery, Team }
import ./races

const furthest_ahead = 24h * 28

pub fn add_routes(edit router: http.Router<Text>) {
  router.write("POST /plans", add)
  router.read("GET /plans", list)
  router.read("GET /plans/:id", show)
  router.write("DELETE /plans/:id", cancel)
}

type Stage = waiting | done
data PickView { bird_id: Text, bird: Text, outlook: Outlook?, outcome: Fate? }

data PlanView is Json {
  id: Text,
  site: Landmark,
  release_at: Moment,
  race: Text?,
  stage: Stage,
  birds: List<PickView>,
  training: Text?,
}

// Those whose stage is `waiting`, which an overdue plan's still is. An outlook goes by all of them,
// even those that aren't on the page.
fn waiting_plans(state: State, owner: Str) -> List<(Text, Plan)> {
  state.plans.all_by(it => it.waiting).under(owner).to_list().map((((_, id), plan)) => (id, plan))
}

fn view(
  state: State,
  owner: Str,
  id: Str,
  plan: Plan,
  waiting: [(Text, Plan)],
  now: Moment,
) -> PlanView {
  PlanView {
    id,
    site: plan.site,
    release_at: plan.at,
    race: plan.race,
    stage: if plan.done is none { :waiting } else { :done },
    birds: List.filled_by(plan.birds.size, i => {
      Pick { bird_id, bird_name } = plan.birds[i]
      PickView {
        bird_id,
        bird: bird_name,
        outlook: if plan.done is none {
          outlook.of_bird(bird_id, state.birds.get((owner, bird_id)), id, plan, waiting, now)
        } else {
          none
        },
        outcome: plan.done.map(done => done.fates[i]),
      }
    }),
    training: plan.done?.training,
  }
}

data NewPlan is Json { birds: Team, site: Landmark?, release_at: Timestamp?, race: Date? }

// Returns the plan's site, its time and any race.
fn occasion_of(state: State, new: NewPlan) -> (Landmark, Moment, Text?) {
  match (new.site, new.release_at, new.race) {
    (some(site), some(at), none) => (site, at.moment(), none)
    (none, none, some(day)) => {
      fixture = races.fixture_on(day)
      race = races.race_of(state, fixture)

      // A race can have an outcome before its time if the machine's clock has been set back.
      if race.outcome is not none { fail inputs.in_the_past() }
      (race.site, race.at, some(fixture.id()))
    }
    else => fail error.bad_request("A plan takes either site and release_at, or race.")
  }
}

fn add(caller: SignedIn<Text>, request: Request, new: NewPlan) -> Response {
  database.write(request, caller, (state, tx) => {
    (site, at, race) = occasion_of(state, new)
    if at <= tx.now { fail inputs.in_the_past() }
    if at > tx.now + furthest_ahead {
      fail error.bad_request("A plan can be at most 28 days ahead.", code: "too_far_ahead")
    }

    inputs.check_site(state, tx.user_id, site)
    birds = new.birds.map(bird_id => {
      Pick { bird_id, bird_name: error.found(state.birds.get((tx.user_id, bird_id))).name }
    })

    (id, plan) = (tx.new_id(), Plan { site, at, race, birds })
    if state.plans.has_conflict((tx.user_id, id), plan) {
      fail error.conflict("You already have a plan for that race.", code: "already_planned")
    }

    if state.upcoming_plans(tx.user_id, tx.now) >= max_upcoming_plans {
      fail error.conflict("You have all the plans waiting that you may.", code: "too_many_plans")
    }

    if state.recent_plans(tx.user_id, tx.now) >= max_recent_plans {
      fail error.conflict(
        "100 of your plans have had their time in the last 24 hours.",
        code: "too_many_plans",
      )
    }

    state.plans.insert((tx.user_id, id), plan)
    Created(view(state, tx.user_id, id, plan, waiting_plans(state, tx.user_id), tx.now)).respond()
  })
}

data PlanList { plans: List<PlanView>, next: Text? }
PlanList is Json { writes_null = true }

// The latest time comes first, and then the one that was made last.
fn list(caller: SignedIn<Text>, request: Request, query: PageQuery) -> PlanList {
  now = Clock.now()
  database.read(request, state => {
    waiting = waiting_plans(state, caller.id)
    rows = state.plans.all_by(it => it.time).under(caller.id).reversed()
    page = rows.page(query.from, query.limit, ((_, id), plan) => {
      view(state, caller.id, id, plan, waiting, now)
    })

    PlanList { plans: page.items, next: page.next }
  })
}

fn show(caller: SignedIn<Text>, request: Request, id: Str) -> PlanView {
  now = Clock.now()
  database.read(request, state => {
    plan = error.found(state.plans.get((caller.id, id)))
    view(state, caller.id, id, plan, waiting_plans(state, caller.id), now)
  })
}

fn cancel(caller: SignedIn<Text>, request: Request, id: Str) -> Response {
  database.write(request, caller, (state, tx) => {
    plan = error.found(state.plans.get((tx.user_id, id)))
    if plan.done is not none or plan.at <= tx.now {
      fail error.conflict("That plan's time has come.", code: "released")
    }

    state.plans.remove((tx.user_id, id))
    http.empty(204)
  })
}
