import tasks
import server/scenarios { TestClient, move_clock, start, wait }
import /src/scenes {
  add_bird, enter, first_race, fliers, member_at, moment, outcomes, outlooks, path_of, plan_race,
  plan_training, refusal, set_clock, sign_up, status_of, train, tuesday, wait_for_first_race,
  with_server,
}

with scenarios

test "a plan shows its birds in the order given, and is no booking" {
  with_server(() => {
    ann = member_at("ann", 3000, 4000)
    (a, b) = (add_bird(ann, "A"), add_bird(ann, "B"))
    made = plan_race(ann, [b, a])
    expect ann.get(path_of(made)).body == made.body
    expect made.body.replace(made.text_at("id"), "ID").replace(a, "a").replace(b, "b")
      == `{"id":"ID","site":"quievrain","release_at":"2027-03-07T08:00:00.000Z",`
        + `"race":"2027-03-07","stage":"waiting",`
        + `"birds":[{"bird_id":"b","bird":"B","outlook":"ready"},`
        + `{"bird_id":"a","bird":"A","outlook":"ready"}]}`
    expect not ann.get(path_of(plan_training(ann, [a], tuesday))).contains("race")

    expect status_of(ann, a) == "ready" and ann.get(first_race).int_at("birds.size") == 0
    expect ann.get("/trainings").int_at("trainings.size") == 0
    expect train(ann, [a], "halle").status() == 201 and ann.delete("/birds/{b}").status() == 204
    expect ann.get(path_of(made)).body
      == made.body
        .replace(`"B","outlook":"ready"`, `"B","outlook":"not_ready"`)
        .replace(`"A","outlook":"ready"`, `"A","outlook":"unsure"`)
  })
}

test "a plan that makes no sense is refused" {
  with_server(() => {
    (ann, bob) = (member_at("ann", 3000, 4000), member_at("bob", 0, 0))
    a = add_bird(ann, "A")
    for birds in [[], [a, a], List.filled_by(21, i => "{i}")] {
      expect plan_race(ann, birds).status() == 400
    }

    (site, at, race) =
      (`,"site":"zaventem"`, ",\"release_at\":\"{tuesday}\"", `,"race":"2027-03-07"`)
    for mix in ["", site, at, site + race, at + race, site + at + race, `,"race":"Sunday"`] {
      expect ann.post("/plans", "\{\"birds\":[\"{a}\"]{mix}}").status() == 400
    }

    expect refusal(plan_training(ann, [a], tuesday, "duffel")) == (400, "too_close")
    expect refusal(plan_training(ann, [a], "2027-03-01T08:00:00Z")) == (400, "in_the_past")
    expect refusal(plan_race(ann, [a], "2027-02-28")) == (400, "in_the_past")
    expect refusal(plan_training(ann, [a], "2027-03-30T09:00:00Z")) == (400, "too_far_ahead")
    expect refusal(plan_race(ann, [a], "2027-12-05")) == (400, "too_far_ahead")
    expect plan_race(ann, [a], "2027-03-08").status() == 404
    expect plan_race(bob, [add_bird(bob, "B"), a]).status() == 404
    expect refusal(plan_race(sign_up("cas"), [a])) == (409, "no_loft")
    for member in [ann, bob] { expect member.get("/plans").int_at("plans.size") == 0 }
  })
}

test "a plan that's wrong in several ways is refused for the first" {
  with_server(() => {
    (ann, bob, cas) = (member_at("ann", 3000, 4000), member_at("bob", 0, 0), sign_up("cas"))
    (a, b) = (add_bird(ann, "A"), add_bird(bob, "B"))
    expect plan_race(cas, [b], "2027-02-27").status() == 404
    expect refusal(plan_race(cas, [b], "2027-02-28")) == (400, "in_the_past")
    expect refusal(plan_training(ann, [b], tuesday, "duffel")) == (400, "too_close")
    expect plan_race(ann, [a]).status() == 201
    expect plan_race(ann, [b]).status() == 404
  })
}

test "a plan that's repeated under its idempotency key gets the first reply" {
  with_server(() => {
    ann = member_at("ann", 3000, 4000)
    (a, with_key) = (add_bird(ann, "A"), ann.with_header("idempotency-key", "tuesday"))
    first = plan_training(with_key, [a], tuesday)
    expect outlooks(first) == "ready" and ann.delete("/birds/{a}").status() == 204

    again = plan_training(with_key, [a], tuesday)
    expect again.status() == 201 and again.body == first.body
    plans = ann.get("/plans")
    expect plans.int_at("plans.size") == 1
    expect plans.text_at("plans.0.birds.0.outlook") == "not_ready"
  })
}

// The server tells the time in whole milliseconds.
fn in_time(ahead: Duration) -> Text { "{Clock.now().round_down(1ms) + ahead}" }

test "a plan's time is later than now, and at most 28 days ahead" {
  with_server(() => {
    ann = member_at("ann", 3000, 4000)
    a = add_bird(ann, "A")
    expect refusal(plan_training(ann, [a], in_time(0s))) == (400, "in_the_past")
    expect refusal(plan_training(ann, [a], in_time(672h + 1s))) == (400, "too_far_ahead")
    for ahead in [1s, 672h] {
      expect plan_training(ann, [a], in_time(ahead)).status() == 201
    }
  })
}

test "setting the clock back doesn't let a race that was flown be planned" {
  with_server(() => {
    ann = member_at("ann", 3000, 4000)
    expect enter(ann, first_race, add_bird(ann, "A")).status() == 201
    wait_for_first_race()
    move_clock(-5h)
    expect refusal(plan_race(ann, [add_bird(ann, "B")])) == (400, "in_the_past")
  })
}

test "a member has one plan for each race, until it's canceled" {
  with_server(() => {
    (ann, bob) = (member_at("ann", 3000, 4000), member_at("bob", 0, 0))
    a = add_bird(ann, "A")
    first = plan_race(ann, [a], "2027-03-28")
    expect first.text_at("site") == "melun"
      and first.text_at("release_at") == "2027-03-28T07:00:00.000Z"
    expect refusal(plan_race(ann, [a], "2027-03-28")) == (409, "already_planned")
    expect plan_race(bob, [add_bird(bob, "B")], "2027-03-28").status() == 201

    expect ann.delete(path_of(first)).status() == 204 and ann.get(path_of(first)).status() == 404
    expect plan_race(ann, [a], "2027-03-28").status() == 201
  })
}

test "a member has at most 40 plans waiting" {
  with_server(() => {
    (ann, bob) = (member_at("ann", 3000, 4000), member_at("bob", 0, 0))
    a = add_bird(ann, "A")
    first = path_of(plan_training(ann, [a], "2027-03-01T10:00:00Z"))
    for _ in 1..40 { expect plan_training(ann, [a], tuesday).status() == 201 }
    expect refusal(plan_race(ann, [a])) == (409, "too_many_plans")
    expect plan_race(ann, [a]).text_at("message") == "You have all the plans waiting that you may."
    expect plan_race(bob, [add_bird(bob, "B")]).status() == 201

    wait(1h)
    expect refusal(ann.delete(first)) == (409, "released")
    statuses = tasks.map_index(2, _ => plan_training(ann, [a], tuesday).status())
    expect statuses.sorted() == [201, 409]
  })
}

test "a member can't plan while 100 of their plans had their time in the last 24 hours" {
  set_time_limit(120s)
  with_server(() => {
    (ann, bob) = (member_at("ann", 3000, 4000), member_at("bob", 0, 0))
    (a, b, c) = (add_bird(ann, "A"), add_bird(ann, "B"), add_bird(ann, "C"))
    expect plan_race(ann, [b]).status() == 201
    for i in 0..100 {
      asked = moment("2027-03-01T10:00:00Z") + 1m * i
      set_clock(asked)
      expect plan_training(ann, [a], "{asked + 30s}").status() == 201
    }

    set_clock(moment("2027-03-01T11:40:00Z"))
    for _ in 0..2 {
      expect refusal(plan_training(ann, [a], in_time(30s))) == (409, "too_many_plans")
      expect refusal(plan_race(ann, [a], "2027-03-14")) == (409, "too_many_plans")
      start([])
    }

    expect refusal(plan_race(ann, [a])) == (409, "already_planned")
    expect train(ann, [c], "zaventem").status() == 201
    expect plan_training(bob, [add_bird(bob, "Bob's")], tuesday).status() == 201

    set_clock(moment(tuesday) + 29s)
    expect plan_training(ann, [a], in_time(30s)).text_at("message")
      == "100 of your plans have had their time in the last 24 hours."
    set_clock(moment(tuesday) + 31s)
    expect plan_training(ann, [a], in_time(30s)).status() == 201

    wait_for_first_race()
    expect fliers(bob.get(first_race)) == ["B"]
    expect ann.get("/plans?limit=200").int_at("plans.size") == 102
  })
}

test "canceled plans don't count toward the 100, and those that wait go ahead past it" {
  set_time_limit(120s)
  with_server(() => {
    ann = member_at("ann", 3000, 4000)
    (a, b) = (add_bird(ann, "A"), add_bird(ann, "B"))
    for _ in 0..3 {
      _ = tasks.map_index(33, _ => path_of(plan_training(ann, [a], in_time(5s))))
      expect ann.delete(path_of(plan_training(ann, [a], in_time(5s)))).status() == 204
      wait(10s)
    }

    last = [a, a, b].map(bird => path_of(plan_training(ann, [bird], in_time(5s))))
    wait(10s)
    expect last.map(plan => outcomes(ann, plan)) == ["away", "away", "released"]
    expect refusal(plan_race(ann, [a])) == (409, "too_many_plans")
  })
}

fn listed(member: TestClient, limit: Int) -> List<Text> {
  var paths = List<Text>(), from = ""
  loop {
    page = member.get("/plans?limit={limit}&from={from}")
    expect page.int_at("plans.size") <= limit
    expect not page.contains("outcome") and not page.contains("race")
    for i in 0..page.int_at("plans.size") { paths.push("/plans/{page.text_at("plans.{i}.id")}") }
    if page.json_at("next") == "null" { return paths }
    from = page.text_at("next")
  }
}

test "plans are listed in pages, the latest time first and then the one made last" {
  with_server(() => {
    ann = member_at("ann", 3000, 4000)
    a = add_bird(ann, "A")
    made = [3, 5, 3, 2].map(day => path_of(plan_training(ann, [a], "2027-03-0{day}T10:00:00Z")))
    expect listed(ann, limit: each(1, 3, 50)) == [made[1], made[2], made[0], made[3]]
  })
}
