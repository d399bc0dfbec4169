// What waiting plans say of their birds, in the real server.
import json { Json }
import tasks
import server/scenarios { TestClient, set_disk_fault, wait }
import ./scenes {
  add_bird, enter, first_race, first_release, member_at, moment, outcomes, outlooks, path_of,
  plan_race, plan_training, status_of, sunday_evening, train, tuesday, wait_until, with_server,
}

with scenarios

const next_wednesday = "2027-03-10T10:00:00Z"

fn shown(member: TestClient, plan_paths: [Text]) -> List<Text> {
  plan_paths.map(path => outlooks(member.get(path)))
}

// Sends the bird training at once, and waits until it's resting. Returns when it will be ready.
fn tire(member: TestClient, bird: Str) -> Moment {
  expect train(member, [bird], "zaventem").status() == 201
  wait_until("2027-03-01T10:00:00Z")
  expect status_of(member, bird) == "resting"
  moment(member.get("/birds/{bird}").text_at("ready_at"))
}

test "a plan has an outlook wherever it's shown, until it's done" {
  with_server(() => {
    ann = member_at("ann", 3000, 4000)
    made = plan_race(ann, [add_bird(ann, "A")])
    expect outlooks(made) == "ready" and ann.get(path_of(made)).body == made.body
    expect ann.get("/plans").json_at("plans.0") == made.body

    wait_until(sunday_evening)
    expect outcomes(ann, path_of(made)) == "released"
    expect not ann.get("/plans").contains("outlook")
  })
}

test "an earlier plan leaves a bird unsure, unless that bird isn't ready for it" {
  with_server(() => {
    ann = member_at("ann", 3000, 4000)
    (a, b) = (add_bird(ann, "A"), add_bird(ann, "B"))
    _ = tire(ann, a)
    training = plan_training(ann, [a, b], "2027-03-01T12:00:00Z")
    race = plan_race(ann, [a, b])
    expect outlooks(training) == "not_ready ready" and outlooks(race) == "ready unsure"

    wait_until("2027-03-03T10:00:00Z")
    expect outcomes(ann, path_of(training)) == "resting released"
    expect outlooks(ann.get(path_of(race))) == "ready ready"
  })
}

test "a rest that ends at a plan's very moment is over in time" {
  with_server(() => {
    ann = member_at("ann", 3000, 4000)
    a = add_bird(ann, "A")
    ready_at = tire(ann, a)
    made = [ready_at - 1ms, ready_at].map(at => plan_training(ann, [a], "{at}"))
    expect made.map(outlooks) == ["not_ready", "ready"]

    wait_until(sunday_evening)
    expect made.map(plan => outcomes(ann, path_of(plan))) == ["resting", "released"]
  })
}

test "a bird that's entered by hand is ready for that race alone, until it's withdrawn" {
  with_server(() => {
    ann = member_at("ann", 3000, 4000)
    a = add_bird(ann, "A")
    expect enter(ann, first_race, a).status() == 201
    made = [
      plan_training(ann, [a], tuesday),
      plan_training(ann, [a], "{first_release}"),
      plan_race(ann, [a]),
      plan_training(ann, [a], next_wednesday),
    ]

    expect made.map(outlooks) == ["not_ready", "not_ready", "ready", "unsure"]
    expect shown(ann, made.map(path_of)) == made.map(outlooks)

    expect ann.delete("{first_race}/entries/{a}").status() == 204
    expect shown(ann, made.map(path_of)) == ["ready", "unsure", "unsure", "unsure"]
  })
}

test "at one moment the race's plan is the earliest, whichever plans are on the page" {
  with_server(() => {
    ann = member_at("ann", 3000, 4000)
    (a, b, c) = (add_bird(ann, "A"), add_bird(ann, "B"), add_bird(ann, "C"))
    plans = [
      path_of(plan_training(ann, [a, b], "{first_release}")),
      path_of(plan_training(ann, [b, c], "{first_release}")),
      path_of(plan_race(ann, [a])),
    ]

    expect shown(ann, plans) == ["unsure ready", "unsure ready", "ready"]

    var from = ""
    for i, plan in reverse plans {
      page = ann.get("/plans?limit=1&from={from}")
      expect page.json_at("plans.0") == ann.get(plan).body
      if i > 0 { from = page.text_at("next") }
    }

    expect ann.delete(plans[2]).status() == 204
    expect shown(ann, plans[..2]) == ["ready ready", "unsure ready"]
  })
}

test "a bird that's booked for an earlier flight is unsure, and one that's retired isn't ready" {
  with_server(() => {
    ann = member_at("ann", 3000, 4000)
    (a, b) = (add_bird(ann, "A"), add_bird(ann, "B"))
    training = train(ann, [a], "zaventem", tuesday).text_at("id")
    plan = path_of(plan_race(ann, [a, b]))
    expect ann.delete("/birds/{b}").status() == 204
    expect outlooks(ann.get(plan)) == "unsure not_ready"

    expect ann.delete("/trainings/{training}").status() == 204
    expect outlooks(ann.get(plan)) == "ready not_ready"
  })
}

test "an outlook ignores the size of the team" {
  with_server(() => {
    ann = member_at("ann", 3000, 4000)
    birds = List.filled_by(12, i => add_bird(ann, "{i + 1}"))
    race = plan_race(ann, birds)
    training = plan_training(ann, [birds[11]], next_wednesday)
    expect outlooks(race) == "{"ready ".repeat(11)}ready" and outlooks(training) == "unsure"

    wait_until(sunday_evening)
    expect outcomes(ann, path_of(race)) == "{"released ".repeat(10)}reserve reserve"
    expect outlooks(ann.get(path_of(training))) == "ready"
  })
}

test "a bird that's away is unsure until it's home, for a plan at any time" {
  with_server(() => {
    ann = member_at("ann", 3000, 4000)
    a = add_bird(ann, "A")
    expect train(ann, [a], "zaventem").status() == 201
    wait_until("2027-03-01T09:05:00Z")
    expect status_of(ann, a) == "away"
    (at, once_home) = each(("2027-03-01T12:00:00Z", "not_ready"), ("2027-03-29T09:00:00Z", "ready"))
    made = plan_training(ann, [a], at)
    expect outlooks(made) == "unsure" and ann.get(path_of(made)).body == made.body

    wait_until("2027-03-01T10:00:00Z")
    expect outlooks(ann.get(path_of(made))) == once_home
  })
}

test "a bird is unsure wherever a plan is shown, even in its last seconds in the air" {
  with_server(() => {
    ann = member_at("ann", 3000, 4000)
    a = add_bird(ann, "A")
    expect train(ann, [a], "zaventem").status() == 201
    plan = path_of(plan_training(ann, [a], "2027-03-01T12:00:00Z"))
    expect status_of(ann, a) == "away"
    loop {
      made = plan_training(ann, [a], "2027-03-01T11:00:00Z")
      expect ann.delete(path_of(made)).status() == 204
      (by_id, listed) = (ann.get(plan), ann.get("/plans"))
      if status_of(ann, a) != "away" { break }
      expect outlooks(made) == "unsure" and outlooks(by_id) == "unsure"
      expect listed.text_at("plans.0.birds.0.outlook") == "unsure"
      wait(10s)
    }

    expect outlooks(ann.get(plan)) == "not_ready"
  })
}

test "a plan that's overdue goes by its own time, and still comes before later plans" {
  with_server(() => {
    ann = member_at("ann", 3000, 4000)
    (a, b) = (add_bird(ann, "A"), add_bird(ann, "B"))
    _ = tire(ann, a)
    plans =
      [plan_training(ann, [a, b], "2027-03-01T12:00:00Z"), plan_race(ann, [a, b])].map(path_of)
    set_disk_fault(:full)
    wait_until("2027-03-06T10:00:00Z")
    expect status_of(ann, a) == "ready" and status_of(ann, b) == "ready"
    expect shown(ann, plans) == ["not_ready ready", "ready unsure"]

    set_disk_fault(:ok)
    wait(2s)
    expect outcomes(ann, plans[0]) == "resting released"
    expect shown(ann, plans[1..]) == ["ready ready"]
  })
}

test "another member's plans, and one's own for other birds, make no difference" {
  with_server(() => {
    (ann, bob) = (member_at("ann", 3000, 4000), member_at("bob", 0, 0))
    expect plan_training(bob, [add_bird(bob, "A")], tuesday).status() == 201
    expect plan_training(ann, [add_bird(ann, "B")], tuesday).status() == 201
    expect outlooks(plan_race(ann, [add_bird(ann, "A")])) == "ready"
  })
}

test "of plans that are made at once for one bird and one moment, just the first is ready" {
  with_server(() => {
    ann = member_at("ann", 3000, 4000)
    a = add_bird(ann, "A")
    made = simulate(only: [], () => tasks.map_index(3, _ => plan_training(ann, [a], tuesday)))
    expect made.map(outlooks).sorted() == ["ready", "unsure", "unsure"]

    wait_until(sunday_evening)
    for plan in made {
      expect (outcomes(ann, path_of(plan)) == "released") == (outlooks(plan) == "ready")
    }
  })
}

// These are close enough for a bird to be away or resting at the next, and the fourth is the first
// race's.
const drawn_times: List<Text> = [
  "2027-03-06T10:00:00Z",
  "2027-03-07T04:00:00Z",
  "2027-03-07T07:55:00Z",
  "{first_release}",
  "2027-03-08T10:00:00Z",
  "2027-03-12T10:00:00Z",
]

type Slot = Int where 0 <= it < 6
type Number = Int where 0 <= it < 3

type Action =
  | plan_training(Number, Number, Slot)
  | plan_race(Number, Number, is_second: Bool)
  | train(Number, Slot)
  | enter(Number)
  | retire(Number)
  | pass_time(Slot)

// Returns the path of any plan that it makes. Many actions are refused, and change nothing.
fn act(ann: TestClient, birds: [Text], action: Action) -> Text? {
  reply = match action {
    :plan_training(m, n, slot) => plan_training(ann, pair(birds, m, n), drawn_times[slot])
    :plan_race(m, n, is_second) =>
      plan_race(ann, pair(birds, m, n), if is_second { "2027-03-14" } else { "2027-03-07" })
    :train(n, slot) => train(ann, [birds[n]], "zaventem", drawn_times[slot])
    :enter(n) => enter(ann, first_race, birds[n])
    :retire(n) => ann.delete("/birds/{birds[n]}")
    :pass_time(slot) => {
      pass_time(drawn_times[slot])
      return none
    }
  }

  expect reply.status() < 500
  is_plan = action is :plan_training(_, _, _) | :plan_race(_, _, _)
  if is_plan and reply.status() == 201 { path_of(reply) } else { none }
}

fn pair(birds: [Text], m: Number, n: Number) -> List<Text> { Set.of([birds[m], birds[n]]).keys() }

// Waits until a minute after this time, when the birds that it released are in the air.
fn pass_time(text: Str) {
  if Clock.now() < moment(text) { wait(moment(text) + 1m - Clock.now()) }
}

data SeenPick { bird_id: Text, outlook: Text? }
data SeenPlan is Json { stage: Text, release_at: Moment, race: Text?, birds: List<SeenPick> }
data SeenBird is Json { status: Text, booked_for: Text?, ready_at: Moment? }

// README.md's table of outlooks, going only by what Ann can see on other routes.
fn model(ann: TestClient, bird_id: Str, plan: SeenPlan, earlier: [SeenPlan]) -> Text {
  reply = ann.get("/birds/{bird_id}")
  if reply.status() == 404 { return "not_ready" }
  bird = json.decode<SeenBird>(reply.body)
  if bird.ready_at is some(ready_at) and ready_at > plan.release_at { return "not_ready" }

  if bird.booked_for is some(flight) and plan.race != flight {
    report = ann.get(if flight == "2027-03-07" { first_race } else { "/trainings/{flight}" })
    is_earlier = moment(report.text_at("release_at")) < plan.release_at
    return if is_earlier { "unsure" } else { "not_ready" }
  }

  may_go_first = earlier.any(other => {
    other.birds.any(pick => pick.bird_id == bird_id and pick.outlook != "not_ready")
  })

  if may_go_first or bird.status == "away" { "unsure" } else { "ready" }
}

// Pass the plans' paths in the order that they were made. Returns the path, the bird's position and
// the outlook for each bird of those that are waiting.
fn compare_with_model(ann: TestClient, paths: [Text]) -> List<(Text, Int, Text)> {
  in_order = paths
    .map(path => (path, json.decode<SeenPlan>(ann.get(path).body)))
    .filter(((_, plan)) => plan.stage == "waiting")
    .sorted_by(((_, plan)) => (plan.release_at, plan.race is none))

  var told = List<(Text, Int, Text)>(), earlier = List<SeenPlan>()
  for (path, plan) in in_order {
    for i, pick in plan.birds {
      expected = model(ann, pick.bird_id, plan, earlier)
      expect pick.outlook == expected
      told.push((path, i, expected))
    }

    earlier.push(plan)
  }

  told
}

test "outlooks agree with a plain model, and come true once Ann changes nothing more" (
  actions: [Action; 12],
) {
  set_time_limit(120s)
  with_server(() => {
    ann = member_at("ann", 3000, 4000)
    birds = ["A", "B", "C"].map(name => add_bird(ann, name))
    var paths = List<Text>(), told = List<(Text, Int, Text)>()
    for action in actions {
      if act(ann, birds, action) is some(path) { paths.push(path) }
      told = compare_with_model(ann, paths)
    }

    for time in drawn_times + ["2027-03-14T08:00:00Z"] {
      pass_time(time)
      told.append(compare_with_model(ann, paths))
    }

    for (path, i, outlook) in told {
      is_in = ann.get(path).text_at("birds.{i}.outcome") is "released" | "reserve"
      if outlook != "unsure" { expect is_in == (outlook == "ready") }
    }
  })
}
