import server/scenarios { day, hour, move_clock, set_disk_fault, wait }
import ./plan { Plan }
import ./release { Release }
import ./scenes { add_bird, member_at, status_of, train, with_server }

const monday = Moment.epoch() + 1000h
const tuesday = "2027-03-02T10:00:00Z"

test "things are done in order of time, and at one moment race plans, training plans and flights" {
  var state = State {}
  for (id, delay) in [("a", 2h), ("b", 0h), ("c", 1h + 1us), ("d", 1h)] {
    state.releases.insert(id, Release { kind: :race, site: :halle, at: monday + delay })
  }

  training = Plan { site: :halle, at: monday + 1h, race: none, birds: [] }
  for (id, plan) in [
    ("p0", Plan { ..training, at: monday + 1h + 2us }),
    ("p1", training),
    ("p2", training),
    ("p3", Plan { ..training, race: "d" }),
  ] {
    state.plans.insert(("ann", id), plan)
  }

  var order = List<Text>()
  while next_event(state) is some(event) {
    match event.task {
      :carry_out(owner, id) => {
        basketing.carry_out(edit state, owner, id, training_id: "t")
        order.push(id)
      }
      :fly(id) => {
        liberation.liberate(edit state, id, seed: 1)
        order.push(id)
      }
    }
  }

  expect order == ["b", "p3", "p1", "p2", "d", "c", "p0", "a"]
}

test "a release that a full disk held up is flown once there's room" with scenarios {
  with_server(() => {
    ann = member_at("ann", 0, 0)
    blue = add_bird(ann, "Blauwe")
    expect train(ann, [blue], "zaventem", tuesday).status() == 201
    set_disk_fault(:full)
    wait(day + 3 * hour)
    expect status_of(ann, blue) == "away"

    set_disk_fault(:ok)
    wait(2s)
    expect status_of(ann, blue) == "resting"
  })
}

test "a release is flown when the clock is set past its time" with scenarios {
  with_server(() => {
    ann = member_at("ann", 0, 0)
    blue = add_bird(ann, "Blauwe")
    expect train(ann, [blue], "zaventem", "2027-03-02T10:00:00.0005Z").status() == 201
    move_clock(day + 3 * hour)
    wait(2s)
    expect status_of(ann, blue) == "resting"
  })
}
