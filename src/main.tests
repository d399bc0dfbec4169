// Tests of the whole server. The first three find each route by themselves.
import tasks
import server/access_test { Customer }
import server/request_search
import server/scenarios { day, hour, move_clock, power_loss, start, wait }
import ./scenes {
  add_bird, enter, first_race, first_release, fliers, flight_of, log_in, member_at, outcomes,
  path_of, plan_race, plan_training, second_race, status_of, train, wait_for_first_race,
  with_server,
}

with scenarios

// Starts the server, and has a member who's neither customer fly the first race. That takes a week,
// so there's no time for it in a customer's set-up.
fn after_first_race(scene: fn()) {
  with_server(() => {
    veteran = member_at("veteran", 0, 0)
    expect enter(veteran, first_race, add_bird(veteran, "Oude")).status() == 201
    move_clock(7 * day)
    wait(2s)
    scene()
  })
}

// If a test can't make a route work, send that route a request here.
fn set_up_customer(name: Str) -> Customer {
  (owner, spare) = (member_at(name, 3000, 4000), log_in(name))
  _ = add_bird(owner, "Spare of {name}")
  team = [add_bird(owner, "Flier of {name}"), add_bird(owner, "Mate of {name}")]
  training = train(owner, team, "hofstade").text_at("id")
  wait(1s)
  expect owner.get("/trainings/{training}/tracks/{team[0]}").status() == 200
  expect train(owner, [add_bird(owner, "Waiter of {name}")], "halle", "2027-03-12T10:00:00Z")
      .status()
    == 201
  raced = owner.get(first_race).text_at("birds.0.bird_id")
  expect owner.get("{first_race}/tracks/{raced}").status() == 200
  racer = add_bird(owner, "Racer of {name}")
  expect enter(owner, second_race, racer).status() == 201
  expect owner.delete("{second_race}/entries/{racer}").status() == 204
  expect enter(owner, second_race, racer).status() == 201
  expect plan_training(owner, team, "2027-03-10T10:00:00Z").status() == 201
  expect plan_race(owner, team + [racer], "2027-03-14").status() == 201
  Customer { people: [owner], leavers: [(spare, spare.new_request("POST", "/logout", ""))] }
}

test "each route keeps members apart" {
  set_time_limit(5m)
  access_test.run(after_first_race, set_up_customer, [:shared_reply("GET /lofts")])
}

// Each customer flies a race of their own, so the second's is a week after the first's.
fn set_up_racer(name: Str) -> Customer {
  (owner, spare) = (member_at(name, 3000, 4000), log_in(name))
  (race, racer) =
    ("/races/{owner.get("/races/next").text_at("id")}", add_bird(owner, "Racer of {name}"))
  expect enter(owner, race, racer).status() == 201
  move_clock(7 * day)
  wait(2s)
  expect owner.get("{race}/tracks/{racer}").contains("Racer of {name}")
  Customer { people: [owner], leavers: [(spare, spare.new_request("POST", "/logout", ""))] }
}

// secrets.tests checks that a rival isn't shown what a bird recognized.
test "a race's result and tracks are for every member, and a raced bird is still private" {
  set_time_limit(5m)
  access_test.run(with_server, set_up_racer, [
    :shared("GET /races/:day"),
    :shared("GET /races/:day/tracks/:bird"),
    :shared_reply("GET /lofts"),
    :shared_reply("GET /standings"),
    // The test above has these.
    :untested("DELETE /me"),
    :untested("/plans/*"),
    :untested("/trainings/*"),
    :untested("/races/:day/entries/*"),
  ])
}

// This sends thousands of generated requests, and fails if one breaks a rule in state.stet, causes
// a panic or gets a 500.
test "no sequence of requests breaks a rule" (seed: request_search.Seed) {
  set_time_limit(120s)
  request_search.run(after_first_race, seed, set_up_customer)
}

test "nobody else can tell what Ann has booked or trained" {
  with_server(() => {
    (ann, bo) = (member_at("ann", 0, 0), member_at("bo", 0, 0))
    paths: List<Text> = [
      "/lofts",
      "/birds",
      "/trainings",
      "/races",
      "/races/next",
      first_race,
      "/standings",
    ]
    before = paths.map(path => bo.get(path).body)

    (blue, red) = (add_bird(ann, "Blauwe"), add_bird(ann, "Rode"))
    training = "/trainings/{train(ann, [blue], "halle").text_at("id")}"
    expect enter(ann, first_race, red).status() == 201
    wait(hour)

    expect paths.map(path => bo.get(path).body) == before
    for path in ["/birds/{blue}", training, "{training}/tracks/{blue}"] {
      expect ann.get(path).status() == 200 and bo.get(path).status() == 404
    }
  })
}

// Each run has a different fault inside `simulate`, such as a crash, a power loss or a full disk.
test "whatever fails, an acknowledged entry flies, and the result never changes" {
  set_time_limit(5m)
  with_server(() => {
    members = [member_at("ann", 0, 0), member_at("bo", 9000, 9000)]
    birds = members.map(member => add_bird(member, "Blauwe"))
    wait_for_first_race(offset: -19s)
    replies = simulate(() => {
      sent = tasks.map_index(2, i => enter(members[i], first_race, birds[i]))
      wait(30s)
      sent
    })

    wait(4 * hour)
    race = members[0].get(first_race)
    expect race.text_at("stage") == "finished" and race.int_at("birds.size") <= 2
    for i, reply in replies {
      has_flown = race.contains(birds[i])
      if reply.end is :status(201) { expect has_flown }
      expect (status_of(members[i], birds[i]) == "ready") == not has_flown
      expect (members[i].get("{first_race}/tracks/{birds[i]}").status() == 200) == has_flown
    }

    power_loss()
    start([])
    wait(hour)
    expect members[0].get(first_race).body == race.body
  })
}

test "whatever fails, each plan is carried out once, with the birds that were ready" {
  set_time_limit(5m)
  with_server(() => {
    (ann, bo) = (member_at("ann", 0, 0), member_at("bo", 9000, 9000))
    (a, b, c) = (add_bird(ann, "A"), add_bird(ann, "B"), add_bird(bo, "C"))
    training = path_of(plan_training(ann, [a, b], "{first_release}"))
    (anns, bos) = (path_of(plan_race(ann, [a])), path_of(plan_race(bo, [c])))
    wait_for_first_race(offset: -1s)
    if each(true, false) {
      simulate(() => wait(2s))
    } else {
      // If the clock is set back, the server can't tell this late request from one that's in time.
      late = simulate(except: [:clock_jump], () => {
        wait(1s + 1ms)  // A long wait can end up to a millisecond early.
        ann.with_timeout(1m).delete("/birds/{b}")
      })

      expect late.end is not :status(204)
    }

    wait(4 * hour)
    expect outcomes(ann, training) == "away released" and fliers(flight_of(ann, training)) == ["B"]
    expect outcomes(ann, anns) == "released" and outcomes(bo, bos) == "released"
    expect fliers(bo.get(first_race)) == ["A", "C"]
    expect ann.get("/trainings").int_at("trainings.size") == 1

    paths: List<Text> = ["/plans", "/trainings", first_race]
    before = paths.map(path => ann.get(path).body)
    power_loss()
    start([])
    wait(hour)
    expect paths.map(path => ann.get(path).body) == before
  })
}
