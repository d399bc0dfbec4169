// Tests of leaving the club around the time of a race.
import server/scenarios { TestClient, move_clock, set_disk_fault, wait }
import ./scenes {
  add_bird, enter, first_race, fliers, leave, member_at, moment, train, wait_until, with_server,
}

with scenarios

const sunday_evening = "2027-03-07T20:00:00Z"

fn bob_and_cas_enter() -> (TestClient, TestClient) {
  (bob, cas) = (member_at("bob", 0, 0), member_at("cas", 3000, 4000))
  expect enter(bob, first_race, add_bird(bob, "B")).status() == 201
  expect enter(cas, first_race, add_bird(cas, "C")).status() == 201
  (bob, cas)
}

// Returns the league's lofts in alphabetical order, and the points that they have between them.
fn league(member: TestClient) -> (List<Text>, Int) {
  table = member.get("/standings")
  rows = List.filled_by(table.int_at("standings.size"), i => "standings.{i}")
  (
    rows.map(row => table.text_at("{row}.loft")).sorted(),
    rows.map(row => table.int_at("{row}.points")).sum(),
  )
}

test "a member who leaves while a race is overdue is in it, and in its points" {
  with_server(() => {
    (bob, cas) = bob_and_cas_enter()
    if each(true, false) {
      set_disk_fault(:full)
      wait_until(sunday_evening)
      set_disk_fault(:ok)
    } else {
      move_clock(moment(sunday_evening) - Clock.now())
    }

    expect leave(cas, "cas").status() == 204
    wait(2s)
    expect fliers(bob.get(first_race)) == ["B", "C"]
    expect league(bob) == (["Loft of bob", "Loft of cas"], 3)
    lofts = bob.get("/lofts")
    expect lofts.int_at("lofts.size") == 1 and lofts.text_at("lofts.0.name") == "Loft of bob"
  })
}

test "while a full disk holds a race up, a member who's in it can't leave" {
  with_server(() => {
    (bob, cas) = bob_and_cas_enter()
    set_disk_fault(:full)
    wait_until(sunday_evening)
    asked = Clock.now()
    refused = leave(cas, "cas")
    expect refused.status() == 503 and refused.text_at("error") == "catching_up"
    expect 10s <= Clock.now() - asked < 11s

    set_disk_fault(:ok)
    wait(2s)
    expect fliers(bob.get(first_race)) == ["B", "C"] and cas.get("/loft").status() == 200
  })
}
