// Tests that no reply depends on a secret. Each asks every route twice, with only the secret
// changed, so they find a new route by themselves.
//
// server/two_worlds does this for most servers. Here it tries each pair of the landmarks' words and
// numbers in the paths of tracks, and doesn't finish.
import bytes { Bytes }
import json
import sim
import server/scenarios {
  TestClient, anonymous, day, fill_in_path, hour, kill, minute, run_command, served_routes,
  set_disk_fault, start, wait,
}
import ./destiny
import ./main
import ./scenes {
  add_bird, enter, first_race, first_release, fliers, leave, member_at, outcomes, path_of,
  plan_race, plan_training, second_race, train, wait_for_first_race,
}

with scenarios

const race_days: List<Text> = ["2027-03-07", "2027-03-14"]
const in_april = "2027-04-01T10:00:00Z"

data Exchange { route: Text, request: Text, status: Int, reply: Text }

// This leaves out the routes that end a session or hash a password, which only use the account.
fn club_routes() -> List<(Text, Text)> {
  served_routes().filter(((_, pattern)) => pattern is not "/join" | "/login" | "/logout" | "/me")
}

// Sends each route every combination of these ids. Reads go first and deletions last, so that each
// route has something to work on.
fn ask_everything(caller: TestClient, birds: [Text], others: [Text]) -> List<Exchange> {
  var exchanges = List<Exchange>()
  ids = birds + others + race_days
  exchanges.append(ask(caller, ["GET"], ids, ""))
  for body in bodies(birds) {
    exchanges.append(ask(caller, ["POST", "PUT", "PATCH"], ids, body))
  }

  // A bird can't be retired until its booking has been deleted.
  for _ in 0..2 { exchanges.append(ask(caller, ["DELETE"], ids, "")) }
  exchanges
}

fn bodies(birds: [Text]) -> List<Text> {
  var all: List<Text> = [`{"name":"New"}`, `{"name":"New","position":{"east":0,"north":0}}`]
  for i, bird in birds {
    entry = json.object().put("bird", bird).finish()
    training = json.object().put("birds", [bird]).put("site", "mons").put("release_at", in_april)

    // A bird can only be booked once, so the two ways take turns to go first.
    all.append(if i % 2 == 0 { [entry, training.finish()] } else { [training.finish(), entry] })
    all.push(json.object().put("birds", [bird]).put("race", race_days[1]).finish())
  }

  all
}

fn ask(caller: TestClient, methods: [Str], ids: [Text], body: Str) -> List<Exchange> {
  var exchanges = List<Exchange>()
  for (method, pattern) in club_routes().filter(((method, _)) => methods.has(method)) {
    for path in fill_in_path(pattern, ids) {
      reply = caller.call(method, path, body)
      has_random_id = reply.status() == 201 and reply.body.starts_with(`{"id":`)
      exchanges.push(Exchange {
        route: "{method} {pattern}",
        request: "{path} {body}",
        status: reply.status(),
        reply: if has_random_id { reply.body.replace(reply.text_at("id"), "") } else { reply.body },
      })
    }
  }

  exchanges
}

fn expect_same(one: [Exchange], other: [Exchange]) {
  expect one.size == other.size
  for i, exchange in one { expect exchange == other[i] }
}

// A route that's only ever refused hasn't been tested. If a new one is listed here, give the scene
// what it needs, or add its body to `bodies`.
fn always_refused(exchanges: [Exchange]) -> List<Text> {
  club_routes()
    .map(((method, pattern)) => "{method} {pattern}")
    .filter(route => not exchanges.any(it => it.route == route and it.status < 300))
}

// The ids that are asked about, the replies while the secret is kept, and some from after it's out.
data World is Bytes {
  birds: List<Text>,
  others: List<Text> = [],  // of training flights and plans
  told: List<Exchange> = [],
  ending: List<Text> = [],
}

fn run_destiny(program: Str) -> u8 {
  destiny.fly_releases(has_other_future: program == "other") catch _ { return 1 }
  0
}

// Runs the scene on a new server. Until their scenes differ, two worlds have the same ids and luck.
fn play(scene: concurrent fn() -> World) -> World {
  saved = sim.in_own_run(() => {
    var world = World { birds: [] }
    scenarios.run(main.main, other_programs: run_destiny, () => { world = scene() })
    bytes.encode(world)
  })

  bytes.try_decode<World>(saved) else panic("it was just encoded")
}

// Ann and Bo have each had a bird in the first race, and Bo has flown one training, booked one and
// planned one.
fn after_a_race() -> (TestClient, TestClient, World) {
  (ann, bo) = (member_at("ann", 0, 0), member_at("bo", 5_000, 0))
  birds = [add_bird(ann, "Blauwe")] + List.filled_by(4, i => add_bird(bo, "Rode {i}"))
  flown = train(bo, [birds[2]], "zaventem").text_at("id")
  booked = train(bo, [birds[3]], "mons", in_april).text_at("id")
  planned = plan_training(bo, [birds[3]], "2027-03-20T10:00:00Z").text_at("id")
  expect enter(ann, first_race, birds[0]).status() == 201
  expect enter(bo, first_race, birds[1]).status() == 201
  wait_for_first_race()
  wait(6 * day)
  (ann, bo, World { birds, others: [flown, booked, planned] })
}

test "no route tells Bo of Ann's birds, training, entries or plans, or lets him change them" {
  set_time_limit(5m)
  busy = play(() => {
    (ann, bo, known) = after_a_race()
    own = ["Out", "Waiting", "Racer", "Scratched"].map(name => add_bird(ann, name))
    trainings: List<Text> = [
      train(ann, [known.birds[0]], "zaventem").text_at("id"),
      train(ann, [own[0]], "melun").text_at("id"),
      train(ann, [own[1]], "mons", in_april).text_at("id"),
    ]

    plans: List<Text> = [
      plan_training(ann, own, in_april).text_at("id"),
      plan_race(ann, own, race_days[1]).text_at("id"),
    ]

    for bird in own[2..] { expect enter(ann, second_race, bird).status() == 201 }
    expect ann.delete("{second_race}/entries/{own[3]}").status() == 204
    wait(hour)

    var world = World { birds: known.birds + own, others: known.others + trainings + plans }
    anns_paths: List<Text> = ["/birds", "/trainings", "/plans", second_race]
    before = anns_paths.map(path => ann.get(path).body)
    world.told = ask_everything(bo, world.birds, world.others)
    expect anns_paths.map(path => ann.get(path).body) == before
    expect always_refused(world.told) == ["POST /loft"]
    world
  })

  idle = play(() => {
    (_, bo, known) = after_a_race()
    wait(hour)
    World { ..known, told: ask_everything(bo, busy.birds, busy.others) }
  })

  expect_same(busy.told, idle.told)
}

// The bird is never in the race, but it may have been entered for a while.
fn race_with_no_birds(was_entered: Bool) -> World {
  (ann, bo) = (member_at("ann", 0, 0), member_at("bo", 5_000, 0))
  blue = add_bird(ann, "Blauwe")
  if was_entered {
    expect enter(ann, first_race, blue).status() == 201
    expect ann.delete("{first_race}/entries/{blue}").status() == 204
  }

  wait_for_first_race()
  World { birds: [blue], told: ask_everything(bo, [blue], []) }
}

test "an entry that was withdrawn is still secret after the release" {
  set_time_limit(120s)
  expect_same(play(() => race_with_no_birds(true)).told, play(() => race_with_no_birds(false)).told)
}

// Ann's bird is resting for the race, and Cas leaves on Tuesday, so no planned bird is in it.
fn race_that_plans_leave_empty(is_planned: Bool, plan_ids: [Text]) -> World {
  (ann, bo, cas) = (member_at("ann", 3000, 4000), member_at("bo", 0, 0), member_at("cas", 0, 0))
  (a, c) = (add_bird(ann, "A"), add_bird(cas, "C"))
  var world = World { birds: [a, c], others: copy plan_ids }
  if is_planned {
    plans = [
      plan_training(ann, [a], "2027-03-07T04:00:00Z"),
      plan_race(ann, [a]),
      plan_race(cas, [c]),
    ]
    world.others = plans.map(plan => plan.text_at("id"))
    expect bo.get(path_of(plans[1])).status() == 404
      and bo.delete(path_of(plans[1])).status() == 404
    expect plan_race(bo, [a]).status() == 404 and bo.get("/plans").int_at("plans.size") == 0
  }

  wait(day)
  expect leave(cas, "cas").status() == 204
  wait_for_first_race(offset: -59s)
  world.told = ask(bo, ["GET"], world.others + race_days, "")

  // He looks again while the race's plan is overdue, and tries everything once it's done.
  set_disk_fault(:full, optional: true)
  wait(2 * minute)
  world.told.append(ask(bo, ["GET"], world.others + race_days, ""))
  set_disk_fault(:ok)
  wait(minute)
  if is_planned {
    expect outcomes(ann, "/plans/{world.others[1]}") == "resting"
  }

  expect fliers(bo.get(first_race)) == [] and not bo.get(first_race).contains("wind")
  expect bo.get("/standings").int_at("standings.size") == 0
  world.told.append(ask_everything(bo, world.birds, world.others))
  world
}

test "a plan that races no bird is secret before, at and after the race" {
  set_time_limit(120s)
  planned = play(() => race_that_plans_leave_empty(true, []))
  expect_same(planned.told, play(() => race_that_plans_leave_empty(false, planned.others)).told)
}

// Returns what Ann and Bo are told while a race and a training flight are in the air, and then
// how those end.
fn during_flights(since_release: Duration, has_other_future: Bool) -> World {
  (ann, bo) = (member_at("ann", -10_000, -15_000), member_at("bo", 10_000, 15_000))
  birds: List<Text> = [add_bird(ann, "Racer"), add_bird(bo, "Rival"), add_bird(ann, "Trainee")]
  expect train(ann, [birds[0], birds[2]], "halle").status() == 201
  wait(4 * day)
  expect enter(ann, first_race, birds[0]).status() == 201
  expect enter(bo, first_race, birds[1]).status() == 201
  training = train(ann, [birds[2]], "noyon", "{first_release}").text_at("id")

  // One plan falls due while her birds are out, and the other once they may or may not have rested.
  plans = ["2027-03-07T08:05:00Z", "2027-03-13T08:00:00Z"].map(at => {
    plan_training(ann, [birds[0], birds[2]], at).text_at("id")
  })

  kill()
  wait_for_first_race()
  wait(since_release)
  expect run_command("", program: if has_other_future { "other" } else { "real" }).exit_code == 0
  start([])
  told = ask_everything(ann, birds, plans + [training]) + ask_everything(bo, birds, [training])

  wait(3 * day)
  ending =
    ["/birds", first_race, "/trainings/{training}", "/standings"].map(path => ann.get(path).body)
  World { birds, told, ending: copy ending }
}

test "no route tells anyone how a flight will end" {
  set_time_limit(5m)

  // By the later time, Ann's racer is home and Bo's isn't.
  since_release = each(10 * minute, 75 * minute)
  real = play(() => during_flights(since_release, has_other_future: false))
  other = play(() => during_flights(since_release, has_other_future: true))
  expect_same(real.told, other.told)
  for i, reply in real.ending { expect reply != other.ending[i] }

  race =
    real.told.first_where(it => it.request == "{first_race} ")?.reply else panic("it was asked")
  expect race.contains(`"status":"flying"`)
    and race.contains("arrived_at") == (since_release > hour)
}

// One of Ann's birds trains north of her loft, and then Blauwe races alone. It can only recognize
// Mechelen, where it sees its loft anyway, so it flies the same track in both worlds.
fn race_after_training(learns_mechelen: Bool) -> World {
  (ann, bo) = (member_at("ann", 0, 0), member_at("bo", 5_000, 0))
  (blue, red) = (add_bird(ann, "Blauwe"), add_bird(ann, "Rode"))
  expect train(ann, [if learns_mechelen { blue } else { red }], "duffel").status() == 201
  wait(day)
  expect enter(ann, first_race, blue).status() == 201
  wait_for_first_race()
  wait(4 * hour)
  expect ann.get("{first_race}/tracks/{blue}").contains("recognized") == learns_mechelen
  World { birds: [blue], told: ask_everything(bo, [blue], []) }
}

test "no route tells Bo what Ann's bird recognized in a race" {
  set_time_limit(120s)
  trained = play(() => race_after_training(learns_mechelen: true))
  expect_same(trained.told, play(() => race_after_training(learns_mechelen: false)).told)
  expect trained.told.any(it => it.route == "GET /races/:day/tracks/:bird" and it.status == 200)
}

test "a stranger is told nothing but the landmarks" {
  set_time_limit(120s)
  world = play(() => {
    (_, _, known) = after_a_race()
    World { ..known, told: ask_everything(anonymous(), known.birds, known.others) }
  })

  for exchange in world.told {
    is_public = exchange.route is "GET /landmarks" | "GET /healthz"
    expect exchange.status == if is_public { 200 } else { 401 }
  }
}
