import system { FakeDisk }
import server/saved_state_disk
import server/scenarios { day, hour, kill, move_clock, set_disk_fault, start, wait }
import ./bird { Bird }
import ./plan { Pick, Plan }
import ./release { Release }
import ./scenes {
  add_bird, enter, first_race, fliers, flight_of, member_at, moment, outcomes, path_of, plan_race,
  plan_training, refusal, status_of, sunday_evening, train, tuesday, wait_until, with_server,
}

const monday = Moment.epoch() + 1000h

test "things are done in order of time, and at one moment race plans, training plans and flights" {
  var state = State {}
  for (id, delay) in [("a", 2h), ("b", 0h), ("c", 1h + 1us), ("d", 1h)] {
    state.releases.insert(id, Release { kind: :race, site: :halle, at: monday + delay })
  }

  training = Plan { site: :halle, at: monday + 1h, race: none, birds: [] }
  for (id, plan) in [
    ("p0", Plan { ..training, at: monday + 1h + 2us }),
    ("p1", training),
    ("p2", training),
    ("p3", Plan { ..training, race: "d" }),
  ] {
    state.plans.insert(("ann", id), plan)
  }

  var order = List<Text>()
  while next_event(state) is some(event) {
    match event.task {
      :carry_out(owner, id) => {
        basketing.carry_out(edit state, owner, id, training_id: "t")
        order.push(id)
      }
      :fly(id) => {
        liberation.liberate(edit state, id, seed: 1)
        order.push(id)
      }
    }
  }

  expect order == ["b", "p3", "p1", "p2", "d", "c", "p0", "a"]
}

// This takes one step of the timetable by itself, so the job that deletes a leaver's rows can't get
// there first.
test "the plan of a member who has left is deleted, and not carried out"
    with Fs, Disk, FileInfo, FileControl = FakeDisk.new() {
  opened = saved_state_disk.open_in(database, "data")
  operator = opened.operator()
  with saved_state.Store = take opened {
    database.change(rules.no_caller(), (state, tx) => {
      tx.act_for(operator, "ann")  // She has no account.
      state.birds.insert(("ann", "blue"), Bird("Blue", :stayer, :bold))
      birds: List<Pick> = [Pick { bird_id: "blue", bird_name: "Blue" }]
      state.plans.insert(("ann", "p"), Plan { site: :halle, at: tx.now + 1s, race: "r", birds })
    })

    _ = tasks.sleep(1s)
    database.change(rules.no_caller(), (state, tx) => do_next(edit state, edit tx, operator))
    expect store.read_state(database.state(), state => (state.plans.size(), state.releases.size()))
      == (0, 0)
    database.close()
  }
}

test "a release that a full disk held up is flown once there's room" with scenarios {
  with_server(() => {
    ann = member_at("ann", 0, 0)
    blue = add_bird(ann, "Blauwe")
    expect train(ann, [blue], "zaventem", tuesday).status() == 201
    set_disk_fault(:full)
    wait(day + 3 * hour)
    expect status_of(ann, blue) == "away"

    set_disk_fault(:ok)
    wait(2s)
    expect status_of(ann, blue) == "resting"
  })
}

test "a release is flown when the clock is set past its time" with scenarios {
  with_server(() => {
    ann = member_at("ann", 0, 0)
    blue = add_bird(ann, "Blauwe")
    expect train(ann, [blue], "zaventem", "2027-03-02T10:00:00.0005Z").status() == 201
    move_clock(day + 3 * hour)
    wait(2s)
    expect status_of(ann, blue) == "resting"
  })
}

test "what fell due while the server was down is done in order, as of its own time" with scenarios {
  with_server(() => {
    (ann, bob) = (member_at("ann", 3000, 4000), member_at("bob", 0, 0))
    (a, b, c) = (add_bird(ann, "A"), add_bird(ann, "B"), add_bird(ann, "C"))
    times = ["10:00", "10:05", "12:00", "13:00"].map(at => "2027-03-01T{at}:00.000Z")
    teams: List<List<Text>> = [[a], [a, b], [a, c], [a]]
    plans = List.filled_by(4, i => path_of(plan_training(ann, teams[i], times[i])))
    expect plan_race(ann, [a]).status() == 201
    expect enter(bob, first_race, add_bird(bob, "Bob's")).status() == 201

    wait_until("2027-03-01T09:30:00Z")
    kill()
    wait_until(sunday_evening)
    start([])
    expect refusal(train(ann, [a], "zaventem")) == (409, "bird_resting")
    expect plans.map(plan => outcomes(ann, plan))
      == ["released", "away released", "resting released", "resting"]
    for i, name in ["A", "B", "C"] {
      flight = flight_of(ann, plans[i])
      expect flight.text_at("release_at") == times[i] and fliers(flight) == [name]
    }

    expect fliers(bob.get(first_race)) == ["A", "Bob's"]

    paths: List<Text> = ["/plans", "/trainings", "/birds", first_race]
    before = paths.map(path => ann.get(path).body)
    start([])
    wait(1m)
    expect paths.map(path => ann.get(path).body) == before
  })
}

type Request = train | enter | retire | cancel_training | withdraw

// Each request would change what the plan releases. Returns its outcomes and the reply's status.
fn meddle(request: Request, let_time_pass: fn()) -> (Text, Int) {
  ann = member_at("ann", 3000, 4000)
  (a, b, c) = (add_bird(ann, "A"), add_bird(ann, "B"), add_bird(ann, "C"))
  training = train(ann, [b], "halle", sunday_evening).text_at("id")
  expect enter(ann, first_race, c).status() == 201
  plan = path_of(plan_training(ann, [a, b, c], tuesday))

  let_time_pass()
  reply = match request {
    :train => train(ann, [a], "halle")
    :enter => enter(ann, first_race, a)
    :retire => ann.delete("/birds/{a}")
    :cancel_training => ann.delete("/trainings/{training}")
    :withdraw => ann.delete("{first_race}/entries/{c}")
  }

  wait(2s)
  (outcomes(ann, plan), reply.status())
}

fn late_status(request: Request) -> Int {
  if request is :cancel_training | :withdraw { 204 } else { 409 }
}

test "a request that comes before the timetable has caught up doesn't change a plan"
    with scenarios {
  with_server(() => {
    request = each(Request.all)
    expect meddle(request, () => move_clock(moment(tuesday) + 1m - Clock.now()))
      == ("released booked booked", late_status(request))
  })
}

test "a bird that's retired as its plan falls due is retired in time, or else flies"
    with scenarios {
  with_server(() => {
    ann = member_at("ann", 3000, 4000)
    a = add_bird(ann, "A")
    plan = path_of(plan_training(ann, [a], tuesday))
    early_by = each(-1ms, 0ms, 1ms, 3ms)  // A long wait can end up to a millisecond early.
    wait(moment(tuesday) - early_by - Clock.now())
    status = simulate(only: [], () => ann.delete("/birds/{a}").status())

    wait(1s)
    expect (status, outcomes(ann, plan)) is (204, "retired") | (409, "released")
    expect status == 409 or early_by >= 0s
  })
}

test "while a full disk holds a plan up, its owner can't change its birds" with scenarios {
  with_server(() => {
    ann = member_at("ann", 3000, 4000)
    a = add_bird(ann, "A")
    plan = path_of(plan_training(ann, [a], tuesday))
    set_disk_fault(:full)
    wait(day + 3 * hour)
    refused = ann.with_timeout(1m).delete("/birds/{a}")
    expect refusal(refused) == (503, "catching_up")
    expect ann.delete(plan).status() == 409 and ann.get(plan).text_at("stage") == "waiting"

    set_disk_fault(:ok)
    expect refusal(ann.delete("/birds/{a}")) == (409, "bird_resting")
    expect outcomes(ann, plan) == "released"
  })
}

test "the first read after a start shows what fell due before it" with scenarios {
  with_server(() => {
    ann = member_at("ann", 3000, 4000)
    a = add_bird(ann, "A")
    for date in 2..=5 {
      _ = path_of(plan_training(ann, [a], "2027-03-0{date}T10:00:00Z"))
    }

    expect plan_race(ann, [a]).status() == 201
    kill()
    wait_until(sunday_evening)
    set_disk_fault(:slow(20ms))
    start([])
    expect fliers(ann.get(first_race)) == ["A"]
  })
}

test "a race isn't finished while a planned bird may still fly in it" with scenarios {
  with_server(() => {
    (ann, bob) = (member_at("ann", 3000, 4000), member_at("bob", 0, 0))
    a = add_bird(ann, "A")
    expect plan_race(ann, [a]).status() == 201
    if each(true, false) { expect train(ann, [a], "zaventem", tuesday).status() == 201 }
    set_disk_fault(:full)
    wait_until(sunday_evening)
    expect bob.get(first_race).text_at("stage") == "flying"
    expect bob.get("/races").text_at("races.13.stage") == "flying"

    set_disk_fault(:ok)
    wait(2s)
    expect bob.get(first_race).text_at("stage") == "finished"
    expect fliers(bob.get(first_race)) == ["A"]
  })
}
