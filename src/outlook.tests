// What waiting plans say of their birds, in the real server.
import tasks
import server/scenarios { TestClient, set_disk_fault, wait }
import ./scenes {
  add_bird, enter, first_race, member_at, moment, outcomes, outlooks, path_of, plan_race,
  plan_training, status_of, train, wait_until, with_server,
}

with scenarios

const tuesday = "2027-03-02T10:00:00Z"
const sunday_morning = "2027-03-07T08:00:00Z"
const sunday_evening = "2027-03-07T20:00:00Z"
const next_wednesday = "2027-03-10T10:00:00Z"

fn shown(member: TestClient, plan_paths: [Text]) -> List<Text> {
  plan_paths.map(path => outlooks(member.get(path)))
}

// Sends the bird training at once, and waits until it's resting. Returns when it will be ready.
fn tire(member: TestClient, bird: Str) -> Moment {
  expect train(member, [bird], "zaventem").status() == 201
  wait_until("2027-03-01T10:00:00Z")
  expect status_of(member, bird) == "resting"
  moment(member.get("/birds/{bird}").text_at("ready_at"))
}

test "a plan has an outlook wherever it's shown, until it's done" {
  with_server(() => {
    ann = member_at("ann", 3000, 4000)
    made = plan_race(ann, [add_bird(ann, "A")])
    expect outlooks(made) == "ready" and ann.get(path_of(made)).body == made.body
    expect ann.get("/plans").json_at("plans.0") == made.body

    wait_until(sunday_evening)
    expect outcomes(ann, path_of(made)) == "released"
    expect not ann.get("/plans").contains("outlook")
  })
}

test "an earlier plan leaves a bird unsure, unless that bird isn't ready for it" {
  with_server(() => {
    ann = member_at("ann", 3000, 4000)
    (a, b) = (add_bird(ann, "A"), add_bird(ann, "B"))
    _ = tire(ann, a)
    training = plan_training(ann, [a, b], "2027-03-01T12:00:00Z")
    race = plan_race(ann, [a, b])
    expect outlooks(training) == "not_ready ready" and outlooks(race) == "ready unsure"

    wait_until("2027-03-03T10:00:00Z")
    expect outcomes(ann, path_of(training)) == "resting released"
    expect outlooks(ann.get(path_of(race))) == "ready ready"
  })
}

test "a rest that ends at a plan's very moment is over in time" {
  with_server(() => {
    ann = member_at("ann", 3000, 4000)
    a = add_bird(ann, "A")
    ready_at = tire(ann, a)
    made = [ready_at - 1ms, ready_at].map(at => plan_training(ann, [a], "{at}"))
    expect made.map(outlooks) == ["not_ready", "ready"]

    wait_until(sunday_evening)
    expect made.map(plan => outcomes(ann, path_of(plan))) == ["resting", "released"]
  })
}

test "a bird that's entered by hand is ready for that race alone, until it's withdrawn" {
  with_server(() => {
    ann = member_at("ann", 3000, 4000)
    a = add_bird(ann, "A")
    expect enter(ann, first_race, a).status() == 201
    made = [
      plan_training(ann, [a], tuesday),
      plan_training(ann, [a], sunday_morning),
      plan_race(ann, [a]),
      plan_training(ann, [a], next_wednesday),
    ]

    expect made.map(outlooks) == ["not_ready", "not_ready", "ready", "unsure"]
    expect shown(ann, made.map(path_of)) == made.map(outlooks)

    expect ann.delete("{first_race}/entries/{a}").status() == 204
    expect shown(ann, made.map(path_of)) == ["ready", "unsure", "unsure", "unsure"]
  })
}

test "at one moment the race's plan is the earliest, whichever plans are on the page" {
  with_server(() => {
    ann = member_at("ann", 3000, 4000)
    (a, b, c) = (add_bird(ann, "A"), add_bird(ann, "B"), add_bird(ann, "C"))
    plans = [
      path_of(plan_training(ann, [a, b], sunday_morning)),
      path_of(plan_training(ann, [b, c], sunday_morning)),
      path_of(plan_race(ann, [a])),
    ]

    expect shown(ann, plans) == ["unsure ready", "unsure ready", "ready"]

    var from = ""
    for i, plan in reverse plans {
      page = ann.get("/plans?limit=1&from={from}")
      expect page.json_at("plans.0") == ann.get(plan).body
      if i > 0 { from = page.text_at("next") }
    }

    expect ann.delete(plans[2]).status() == 204
    expect shown(ann, plans[..2]) == ["ready ready", "unsure ready"]
  })
}

test "a bird that's booked for an earlier flight is unsure, and one that's retired isn't ready" {
  with_server(() => {
    ann = member_at("ann", 3000, 4000)
    (a, b) = (add_bird(ann, "A"), add_bird(ann, "B"))
    training = train(ann, [a], "zaventem", tuesday).text_at("id")
    plan = path_of(plan_race(ann, [a, b]))
    expect ann.delete("/birds/{b}").status() == 204
    expect outlooks(ann.get(plan)) == "unsure not_ready"

    expect ann.delete("/trainings/{training}").status() == 204
    expect outlooks(ann.get(plan)) == "ready not_ready"
  })
}

test "an outlook ignores the size of the team" {
  with_server(() => {
    ann = member_at("ann", 3000, 4000)
    birds = List.filled_by(12, i => add_bird(ann, "{i + 1}"))
    race = plan_race(ann, birds)
    training = plan_training(ann, [birds[11]], next_wednesday)
    expect outlooks(race) == "{"ready ".repeat(11)}ready" and outlooks(training) == "unsure"

    wait_until(sunday_evening)
    expect outcomes(ann, path_of(race)) == "{"released ".repeat(10)}reserve reserve"
    expect outlooks(ann.get(path_of(training))) == "ready"
  })
}

test "a bird that's away is unsure until it's home, for a plan at any time" {
  with_server(() => {
    ann = member_at("ann", 3000, 4000)
    a = add_bird(ann, "A")
    expect train(ann, [a], "zaventem").status() == 201
    wait_until("2027-03-01T09:05:00Z")
    expect status_of(ann, a) == "away"
    (at, once_home) = each(("2027-03-01T12:00:00Z", "not_ready"), ("2027-03-29T09:00:00Z", "ready"))
    made = plan_training(ann, [a], at)
    expect outlooks(made) == "unsure" and ann.get(path_of(made)).body == made.body

    wait_until("2027-03-01T10:00:00Z")
    expect outlooks(ann.get(path_of(made))) == once_home
  })
}

test "a plan that's overdue goes by its own time, and still comes before later plans" {
  with_server(() => {
    ann = member_at("ann", 3000, 4000)
    (a, b) = (add_bird(ann, "A"), add_bird(ann, "B"))
    _ = tire(ann, a)
    plans =
      [plan_training(ann, [a, b], "2027-03-01T12:00:00Z"), plan_race(ann, [a, b])].map(path_of)
    set_disk_fault(:full)
    wait_until("2027-03-06T10:00:00Z")
    expect status_of(ann, a) == "ready" and status_of(ann, b) == "ready"
    expect shown(ann, plans) == ["not_ready ready", "ready unsure"]

    set_disk_fault(:ok)
    wait(2s)
    expect outcomes(ann, plans[0]) == "resting released"
    expect shown(ann, plans[1..]) == ["ready ready"]
  })
}

test "another member's plans, and one's own for other birds, make no difference" {
  with_server(() => {
    (ann, bob) = (member_at("ann", 3000, 4000), member_at("bob", 0, 0))
    expect plan_training(bob, [add_bird(bob, "A")], tuesday).status() == 201
    expect plan_training(ann, [add_bird(ann, "B")], tuesday).status() == 201
    expect outlooks(plan_race(ann, [add_bird(ann, "A")])) == "ready"
  })
}

test "of plans that are made at once for one bird and one moment, just the first is ready" {
  with_server(() => {
    ann = member_at("ann", 3000, 4000)
    a = add_bird(ann, "A")
    made = simulate(only: [], () => tasks.map_index(3, _ => plan_training(ann, [a], tuesday)))
    expect made.map(outlooks).sorted() == ["ready", "unsure", "unsure"]

    wait_until(sunday_evening)
    for plan in made {
      expect (outcomes(ann, path_of(plan)) == "released") == (outlooks(plan) == "ready")
    }
  })
}
