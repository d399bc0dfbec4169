// What plans do, on a server that's up when they fall due.
import server/scenarios { wait }
import ./scenes {
  add_bird, enter, first_race, fliers, flight_of, member_at, outcomes, path_of, plan_race,
  plan_training, status_of, train, wait_until, with_server,
}

with scenarios

const sunday_morning = "2027-03-07T08:00:00Z"
const sunday_evening = "2027-03-07T20:00:00Z"

test "one visit trains a bird twice and then races it" {
  with_server(() => {
    ann = member_at("ann", 3000, 4000)
    a = add_bird(ann, "A")
    times: List<Text> = ["2027-03-01T10:00:00.000Z", "2027-03-03T10:00:00.000Z"]
    made = times.map(at => plan_training(ann, [a], at)) + [plan_race(ann, [a])]
    for plan in made {
      expect plan.text_at("stage") == "waiting" and not plan.contains("outcome")
    }

    expect status_of(ann, a) == "ready" and fliers(ann.get(first_race)) == []
    expect ann.get("/trainings").int_at("trainings.size") == 0

    wait_until(sunday_evening)
    for i, plan in made.reversed() {
      expect ann.get("/plans").json_at("plans.{i}") == ann.get(path_of(plan)).body
      expect outcomes(ann, path_of(plan)) == "released"
    }

    for i, at in times {
      flight = flight_of(ann, path_of(made[i]))
      expect flight.text_at("release_at") == at and flight.text_at("site") == "zaventem"
      expect ann.get("/trainings/{flight.text_at("id")}/tracks/{a}").text_at("fixes.0.at") == at
    }

    expect not ann.get(path_of(made[2])).contains("training")
    expect ann.get("/birds/{a}").contains("zaventem")
    expect ann.get(first_race).int_at("birds.0.distance_m") == 94_017
    expect ann.get("/standings").int_at("standings.0.points") == 1
  })
}

test "a plan leaves a bird that's away or resting as it is, and releases the others" {
  with_server(() => {
    ann = member_at("ann", 3000, 4000)
    (a, b, c) = (add_bird(ann, "A"), add_bird(ann, "B"), add_bird(ann, "C"))
    plans = [
      path_of(plan_training(ann, [a], "2027-03-01T10:00:00Z")),
      path_of(plan_training(ann, [a, b], "2027-03-01T10:05:00Z")),
      path_of(plan_training(ann, [a, c], "2027-03-01T12:00:00Z")),
      path_of(plan_training(ann, [a], "2027-03-01T13:00:00Z")),
    ]

    wait_until("2027-03-01T11:00:00Z")
    ready_at = ann.get("/birds/{a}").text_at("ready_at")
    wait(3h)
    expect plans.map(plan => outcomes(ann, plan))
      == ["released", "away released", "resting released", "resting"]
    expect fliers(flight_of(ann, plans[1])) == ["B"] and fliers(flight_of(ann, plans[2])) == ["C"]
    expect not ann.get(plans[3]).contains("training")
    expect ann.get("/trainings").int_at("trainings.size") == 3
    expect ann.get("/birds/{a}").text_at("ready_at") == ready_at
  })
}

test "a bird that's away can be planned for, and a booking by hand or a retirement stands" {
  with_server(() => {
    ann = member_at("ann", 3000, 4000)
    [a, b, c, d] = ["A", "B", "C", "D"].map(name => add_bird(ann, name)) else panic("it's four")
    expect train(ann, [a], "zaventem").status() == 201
    wait(1m)
    expect enter(ann, first_race, a).text_at("error") == "bird_away"
    expect plan_race(ann, [a]).status() == 201 and enter(ann, first_race, b).status() == 201
    plan = path_of(plan_training(ann, [b, c, d], "2027-03-02T10:00:00Z"))
    expect ann.delete("/birds/{c}").status() == 204

    wait_until(sunday_evening)
    expect outcomes(ann, plan) == "booked retired released"
    expect ann.get(plan).text_at("birds.1.bird") == "C"
    expect fliers(ann.get(first_race)) == ["A", "B"]
  })
}

test "entries by hand count first, and a plan fills the team to 10 in its own order" {
  with_server(() => {
    ann = member_at("ann", 3000, 4000)
    birds = List.filled_by(14, i => add_bird(ann, "{i + 1}"))
    for bird in birds[..2] { expect enter(ann, first_race, bird).status() == 201 }
    plan = path_of(plan_race(ann, [birds[13]] + birds[1..13]))
    expect train(ann, [birds[2]], "zaventem", "2027-03-07T04:00:00Z").status() == 201

    wait_until(sunday_evening)
    expect fliers(ann.get(first_race)) == ["1", "10", "14", "2", "4", "5", "6", "7", "8", "9"]
    expect outcomes(ann, plan)
      == "released released resting {"released ".repeat(7)}reserve reserve reserve"
    for bird in birds[10..13] { expect status_of(ann, bird) == "ready" }
  })
}

test "a training plan's birds fly together, even all 20" {
  with_server(() => {
    ann = member_at("ann", 3000, 4000)
    birds = List.filled_by(20, i => add_bird(ann, "{i}"))
    plan = path_of(plan_training(ann, birds, sunday_morning))
    wait_until(sunday_evening)
    expect fliers(flight_of(ann, plan)).size == 20 and fliers(ann.get(first_race)) == []
  })
}

test "at one moment the race's plan comes first, and then training plans as they were made" {
  with_server(() => {
    ann = member_at("ann", 3000, 4000)
    (a, b, c) = (add_bird(ann, "A"), add_bird(ann, "B"), add_bird(ann, "C"))
    first = path_of(plan_training(ann, [a, b], sunday_morning))
    second = path_of(plan_training(ann, [b, c], sunday_morning))
    expect plan_race(ann, [a]).status() == 201

    wait_until(sunday_evening)
    expect fliers(ann.get(first_race)) == ["A"]
    expect outcomes(ann, first) == "away released" and outcomes(ann, second) == "away released"
    expect fliers(flight_of(ann, first)) == ["B"] and fliers(flight_of(ann, second)) == ["C"]
  })
}

test "a bird that's booked by hand for another flight at a plan's very moment is away" {
  with_server(() => {
    ann = member_at("ann", 3000, 4000)
    (a, b) = (add_bird(ann, "A"), add_bird(ann, "B"))
    plans = [plan_training(ann, [a, b], sunday_morning), plan_race(ann, [a, b])].map(path_of)
    expect enter(ann, first_race, a).status() == 201
    expect train(ann, [b], "halle", sunday_morning).status() == 201

    wait_until(sunday_evening)
    expect plans.map(plan => outcomes(ann, plan)) == ["away away", "released away"]
    expect fliers(ann.get(first_race)) == ["A"]
  })
}

test "setting the clock back doesn't reopen a plan, or have it carried out again" {
  with_server(() => {
    ann = member_at("ann", 3000, 4000)
    plan = path_of(plan_training(ann, [add_bird(ann, "A")], "2027-03-01T10:00:00Z"))
    wait(2h)
    done = ann.get(plan).body

    scenarios.move_clock(-2h)
    expect ann.delete(plan).text_at("error") == "released"
    wait(48h)
    expect ann.get(plan).body == done and ann.get("/trainings").int_at("trainings.size") == 1
  })
}
