// What plans do, in the real server.
import server/scenarios { TestClient, kill, start, wait }
import ./scenes {
  add_bird, enter, first_race, first_release, fliers, flight_of, member_at, outcomes, path_of,
  plan_race, plan_training, refusal, status_of, sunday_evening, train, tuesday, wait_until,
  with_server,
}

with scenarios

test "one visit trains a bird twice and then races it" {
  with_server(() => {
    ann = member_at("ann", 3000, 4000)
    a = add_bird(ann, "A")
    times: List<Text> = ["2027-03-01T10:00:00.000Z", "2027-03-03T10:00:00.000Z"]
    made = times.map(at => plan_training(ann, [a], at)) + [plan_race(ann, [a])]
    for plan in made {
      expect plan.text_at("stage") == "waiting" and not plan.contains("outcome")
    }

    expect status_of(ann, a) == "ready" and fliers(ann.get(first_race)) == []
    expect ann.get("/trainings").int_at("trainings.size") == 0

    wait_until(sunday_evening)
    for i, plan in made.reversed() {
      expect ann.get("/plans").json_at("plans.{i}") == ann.get(path_of(plan)).body
      expect outcomes(ann, path_of(plan)) == "released"
    }

    for i, at in times {
      flight = flight_of(ann, path_of(made[i]))
      expect flight.text_at("release_at") == at and flight.text_at("site") == "zaventem"
      expect ann.get("/trainings/{flight.text_at("id")}/tracks/{a}").text_at("fixes.0.at") == at
    }

    expect not ann.get(path_of(made[2])).contains("training")
    expect ann.get("/birds/{a}").contains("zaventem")
    expect ann.get(first_race).int_at("birds.0.distance_m") == 94_017
    expect ann.get("/standings").int_at("standings.0.points") == 1
  })
}

test "a plan leaves a bird that's away or resting as it is, and releases the others" {
  with_server(() => {
    ann = member_at("ann", 3000, 4000)
    (a, b, c) = (add_bird(ann, "A"), add_bird(ann, "B"), add_bird(ann, "C"))
    plans = [
      path_of(plan_training(ann, [a], "2027-03-01T10:00:00Z")),
      path_of(plan_training(ann, [a, b], "2027-03-01T10:05:00Z")),
      path_of(plan_training(ann, [a, c], "2027-03-01T12:00:00Z")),
      path_of(plan_training(ann, [a], "2027-03-01T13:00:00Z")),
    ]

    wait_until("2027-03-01T11:00:00Z")
    ready_at = ann.get("/birds/{a}").text_at("ready_at")
    wait(3h)
    expect plans.map(plan => outcomes(ann, plan))
      == ["released", "away released", "resting released", "resting"]
    expect fliers(flight_of(ann, plans[1])) == ["B"] and fliers(flight_of(ann, plans[2])) == ["C"]
    expect not ann.get(plans[3]).contains("training")
    expect ann.get("/trainings").int_at("trainings.size") == 3
    expect ann.get("/birds/{a}").text_at("ready_at") == ready_at
  })
}

test "a bird that's away can be planned for, and a booking by hand or a retirement stands" {
  with_server(() => {
    ann = member_at("ann", 3000, 4000)
    [a, b, c, d] = ["A", "B", "C", "D"].map(name => add_bird(ann, name)) else panic("it's four")
    expect train(ann, [a], "zaventem").status() == 201
    wait(1m)
    expect refusal(enter(ann, first_race, a)) == (409, "bird_away")
    expect plan_race(ann, [a]).status() == 201 and enter(ann, first_race, b).status() == 201
    plan = path_of(plan_training(ann, [b, c, d], tuesday))
    expect ann.delete("/birds/{c}").status() == 204

    wait_until(sunday_evening)
    expect outcomes(ann, plan) == "booked retired released"
    expect ann.get(plan).text_at("birds.1.bird") == "C"
    expect fliers(ann.get(first_race)) == ["A", "B"]
  })
}

test "entries by hand count first, and a plan fills the team to 10 in its own order" {
  with_server(() => {
    ann = member_at("ann", 3000, 4000)
    birds = List.filled_by(14, i => add_bird(ann, "{i + 1}"))
    for bird in birds[..2] { expect enter(ann, first_race, bird).status() == 201 }
    plan = path_of(plan_race(ann, [birds[13]] + birds[1..13]))
    expect train(ann, [birds[2]], "zaventem", "2027-03-07T04:00:00Z").status() == 201

    wait_until(sunday_evening)
    expect fliers(ann.get(first_race)) == ["1", "10", "14", "2", "4", "5", "6", "7", "8", "9"]
    expect outcomes(ann, plan)
      == "released released resting {"released ".repeat(7)}reserve reserve reserve"
    for bird in birds[10..13] { expect status_of(ann, bird) == "ready" }
  })
}

test "a training plan's birds fly together, even all 20" {
  with_server(() => {
    ann = member_at("ann", 3000, 4000)
    birds = List.filled_by(20, i => add_bird(ann, "{i}"))
    plan = path_of(plan_training(ann, birds, "{first_release}"))
    wait_until(sunday_evening)
    expect fliers(flight_of(ann, plan)).size == 20 and fliers(ann.get(first_race)) == []
  })
}

test "at one moment the race's plan comes first, and then training plans as they were made" {
  with_server(() => {
    ann = member_at("ann", 3000, 4000)
    (a, b, c) = (add_bird(ann, "A"), add_bird(ann, "B"), add_bird(ann, "C"))
    first = path_of(plan_training(ann, [a, b], "{first_release}"))
    second = path_of(plan_training(ann, [b, c], "{first_release}"))
    expect plan_race(ann, [a]).status() == 201

    wait_until(sunday_evening)
    expect fliers(ann.get(first_race)) == ["A"]
    expect outcomes(ann, first) == "away released" and outcomes(ann, second) == "away released"
    expect fliers(flight_of(ann, first)) == ["B"] and fliers(flight_of(ann, second)) == ["C"]
  })
}

test "a bird that's booked by hand for another flight at a plan's very moment is away" {
  with_server(() => {
    ann = member_at("ann", 3000, 4000)
    (a, b) = (add_bird(ann, "A"), add_bird(ann, "B"))
    plans = [plan_training(ann, [a, b], "{first_release}"), plan_race(ann, [a, b])].map(path_of)
    expect enter(ann, first_race, a).status() == 201
    expect train(ann, [b], "halle", "{first_release}").status() == 201

    wait_until(sunday_evening)
    expect plans.map(plan => outcomes(ann, plan)) == ["away away", "released away"]
    expect fliers(ann.get(first_race)) == ["A"]
  })
}

test "setting the clock back doesn't reopen a plan, or have it carried out again" {
  with_server(() => {
    ann = member_at("ann", 3000, 4000)
    plan = path_of(plan_training(ann, [add_bird(ann, "A")], "2027-03-01T10:00:00Z"))
    wait(2h)
    done = ann.get(plan).body

    scenarios.move_clock(-2h)
    expect refusal(ann.delete(plan)) == (409, "released")
    wait(48h)
    expect ann.get(plan).body == done and ann.get("/trainings").int_at("trainings.size") == 1
  })
}

// What a bird is doing at the first race's time.
type Doing = ready | entered | booked | away | resting | retired
type Number = Int where 0 <= it < 16
type Turn = Int where 0 <= it < 3

// A plan lists `count` birds, counting up or down from `first` and going around.
data Drawn { first: Number, count: Number, goes_down: Bool }

fn Drawn.numbers(self) -> List<Int> {
  List.filled_by(@count + 1, i => (@first + if @goes_down { -i } else { i }).floor_mod(16))
}

// README.md's rules for carrying out a plan, a bird at a time. Returns the plan's outcomes.
fn model(edit loft: List<Doing>, numbers: [Int], is_race: Bool) -> Text {
  var team = loft.count(doing => doing is :entered), fates = List<Text>()
  for n in numbers {
    if loft[n] is :ready and is_race and team == 10 {
      fates.push("reserve")
    } else if loft[n] is :ready {
      fates.push("released")
      loft[n] = if is_race { :entered } else { :away }
      team += 1
    } else if loft[n] is :entered {
      fates.push(if is_race { "released" } else { "away" })
    } else {
      fates.push(loft[n].name)
    }
  }

  fates.join(" ")
}

fn arrange(ann: TestClient, bird: Str, doing: Doing) {
  reply = match doing {
    :ready => return
    :entered => enter(ann, first_race, bird)
    :booked => train(ann, [bird], "zaventem", "2027-03-09T10:00:00Z")
    :away => train(ann, [bird], "mons", "2027-03-07T07:45:00Z")
    :resting => train(ann, [bird], "zaventem", "2027-03-07T04:00:00Z")
    :retired => ann.delete("/birds/{bird}")
  }

  expect reply.status() < 300
}

test "plans for one moment do what a plain model does, whether the server is up or down" (
  drawn: [Drawn; 3],
  race: Turn,
  errands: [(Number, Doing); 6],
  is_down: Bool,
) {
  with_server(() => {
    ann = member_at("ann", 3000, 4000)
    birds = List.filled_by(16, n => add_bird(ann, "{n}"))
    plans = List.filled_by(3, i => {
      team = drawn[i].numbers().map(n => birds[n])
      path_of(
        if i == race { plan_race(ann, team) } else { plan_training(ann, team, "{first_release}") }
      )
    })

    var loft = List.filled(16, Doing.ready)
    for (n, doing) in errands {
      if loft[n] is not :ready { continue }
      arrange(ann, birds[n], doing)
      loft[n] = doing
    }

    if is_down { kill() }
    wait_until(sunday_evening)
    if is_down { start([]) }

    expect outcomes(ann, plans[race]) == model(edit loft, drawn[race].numbers(), is_race: true)
    racers = List.filled_by(16, n => n).filter(n => loft[n] is :entered)
    expect fliers(ann.get(first_race)) == racers.map(n => "{n}").sorted()
    for i, plan in plans {
      if i == race { continue }
      going = drawn[i].numbers().filter(n => loft[n] is :ready).map(n => "{n}").sorted()
      expect outcomes(ann, plan) == model(edit loft, drawn[i].numbers(), is_race: false)
      expect ann.get(plan).contains("training") == not going.is_empty()
      if not going.is_empty() { expect fliers(flight_of(ann, plan)) == going }
    }
  })
}
