import server/scenarios { day, hour, move_clock, set_disk_fault, wait }
import ./release { Release }
import ./scenes { add_bird, member_at, status_of, train, with_server }

const monday = Moment.epoch() + 1000h
const tuesday = "2027-03-02T10:00:00Z"

test "releases are flown in order of time, and none of them early" {
  var state = State {}
  for (id, delay) in [("a", 2h), ("b", 0h), ("c", 1h + 1us), ("d", 1h)] {
    state.releases.insert(id, Release { kind: :race, site: :halle, at: monday + delay })
  }

  for id in ["b", "d", "c", "a", "a"] {
    expect next_event(state)?.task == :fly(id)
    do_next(edit state, saved_state.fake_tx("", monday + 2h - 1ms))
  }
}

test "a release that a full disk held up is flown once there's room" with scenarios {
  with_server(() => {
    ann = member_at("ann", 0, 0)
    blue = add_bird(ann, "Blauwe")
    expect train(ann, [blue], "zaventem", tuesday).status() == 201
    set_disk_fault(:full)
    wait(day + 3 * hour)
    expect status_of(ann, blue) == "away"

    set_disk_fault(:ok)
    wait(2s)
    expect status_of(ann, blue) == "resting"
  })
}

test "a release is flown when the clock is set past its time" with scenarios {
  with_server(() => {
    ann = member_at("ann", 0, 0)
    blue = add_bird(ann, "Blauwe")
    expect train(ann, [blue], "zaventem", "2027-03-02T10:00:00.0005Z").status() == 201
    move_clock(day + 3 * hour)
    wait(2s)
    expect status_of(ann, blue) == "resting"
  })
}
