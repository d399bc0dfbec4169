// Tests of leaving the club, mostly around the time of a race. released.tests has those in which
// the clock is set back between a plan and its flight.
import tasks
import server/saved_state
import server/saved_state_disk
import server/scenarios {
  TestClient, kill, move_clock, power_loss, run_command, set_disk_fault, start, wait,
}
import server/store
import /src/main
import /src/scenes {
  add_bird, enter, first_race, first_release, fliers, found_loft, leave, member_at, moment, path_of,
  plan_race, plan_training, refusal, second_race, set_clock, sign_up, sunday_evening, train,
  wait_for_first_race, wait_until, with_server,
}
import /src/state { database }

with scenarios

type WayIn = by_hand | by_plan | both
type Backlog = Int where 0 <= it <= 4

// Returns Bob and Cas. Bob enters B by hand, and has some training plans to be done before the
// race. Cas puts C in the race in the given way.
fn bob_and_cas_enter(way_in: WayIn = :by_hand, trainings: Backlog = 0) -> (TestClient, TestClient) {
  (bob, cas) = (member_at("bob", 0, 0), member_at("cas", 3000, 4000))
  (trainee, c) = (add_bird(bob, "Trainee"), add_bird(cas, "C"))
  expect enter(bob, first_race, add_bird(bob, "B")).status() == 201
  for i in 0..trainings {
    expect plan_training(bob, [trainee], "2027-03-0{i + 2}T10:00:00Z").status() == 201
  }

  if way_in is not :by_plan { expect enter(cas, first_race, c).status() == 201 }
  if way_in is not :by_hand { expect plan_race(cas, [c]).status() == 201 }
  (bob, cas)
}

// Returns the league's lofts in alphabetical order, and the points that they have between them.
fn league(member: TestClient) -> (List<Text>, Int) {
  table = member.get("/standings")
  rows = List.filled_by(table.int_at("standings.size"), i => "standings.{i}")
  (
    rows.map(row => table.text_at("{row}.loft")).sorted(),
    rows.map(row => table.int_at("{row}.points")).sum(),
  )
}

test "an old session needs the password to delete the account" {
  with_server(() => {
    ann = sign_up("ann")
    wait(24h)
    expect ann.delete("/me").status() == 403
    expect leave(ann, "ann").status() == 204
  })
}

test "a member who leaves is out of the next race, and stays in those that were flown" {
  with_server(() => {
    (ann, bo, cy) = (member_at("ann", 0, 0), member_at("bo", 9000, 0), member_at("cy", 0, 9000))
    for member in [ann, bo] {
      expect enter(member, first_race, add_bird(member, "Blauwe")).status() == 201
    }

    expect ann.delete("/me").status() == 204

    wait_for_first_race()
    expect leave(bo, "bo").status() == 204
    wait(4h)
    race = cy.get(first_race)
    expect race.int_at("birds.size") == 1 and race.text_at("birds.0.loft") == "Loft of bo"
    expect cy.get("{first_race}/tracks/{race.text_at("birds.0.bird_id")}").status() == 200
    expect cy.get("/lofts").int_at("lofts.size") == 1
  })
}

test "a member who leaves after a race's time is in it, even if it's overdue" {
  with_server(() => {
    (bob, cas) = (member_at("bob", 0, 0), member_at("cas", 3000, 4000))
    expect plan_race(cas, [add_bird(cas, "C")]).status() == 201
    move_clock(moment(sunday_evening) - Clock.now())
    expect leave(cas, "cas").status() == 204
    wait(2s)
    expect fliers(bob.get(first_race)) == ["C"]
  })
}

test "a member who leaves while a race is overdue is in it, and in its points" {
  with_server(() => {
    (bob, cas) = bob_and_cas_enter()
    if each(true, false) {
      set_disk_fault(:full)
      wait_until(sunday_evening)
      set_disk_fault(:ok)
    } else {
      set_clock(moment(sunday_evening))
    }

    expect leave(cas, "cas").status() == 204
    wait(2s)
    expect fliers(bob.get(first_race)) == ["B", "C"]
    expect league(bob) == (["Loft of bob", "Loft of cas"], 3)
    lofts = bob.get("/lofts")
    expect lofts.int_at("lofts.size") == 1 and lofts.text_at("lofts.0.name") == "Loft of bob"
  })
}

test "while a full disk holds a race up, a member who's in it can't leave" {
  with_server(() => {
    (bob, cas) = bob_and_cas_enter()
    set_disk_fault(:full)
    wait_until(sunday_evening)
    asked = Clock.monotonic()
    set_back_by = each(0h, 24h)
    (refused, _) = tasks.all(
      () => leave(cas, "cas"),
      () => {
        wait(1s)
        move_clock(-set_back_by)
      },
    )

    move_clock(set_back_by)
    expect refusal(refused) == (503, "catching_up")
    expect 10s <= Clock.monotonic() - asked < 11s

    set_disk_fault(:ok)
    wait(2s)
    expect fliers(bob.get(first_race)) == ["B", "C"] and cas.get("/loft").status() == 200
  })
}

test "a leaver is refused after 10 seconds even if the disk is stuck or broken" {
  with_server(() => {
    (_, cas) = bob_and_cas_enter(each(WayIn.all))
    set_disk_fault(each(scenarios.DiskFault.slow(40s), scenarios.DiskFault.error))
    set_clock(first_release)
    wait(2s)

    // A sync holds up one of the four cores, so this asks on each. One may get no reply at all,
    // which `refusal` can't read.
    asked = Clock.monotonic()
    in_time = tasks.map_index(4, _ => {
      leave(cas, "cas").contains("catching_up") and 10s <= Clock.monotonic() - asked < 11s
    })

    expect in_time.count(it => it) >= 3
  })
}

type Milliseconds = Int where 0 <= it <= 2_000
type Holdup = clock_jump | slow_disk | full_disk | outage

// Gets to this time in a way that leaves the timetable behind.
fn hold_up(holdup: Holdup, until: Moment) {
  match holdup {
    :clock_jump => set_clock(until)
    :slow_disk => {
      set_disk_fault(:slow(200ms))
      set_clock(until)
    }
    :full_disk => {
      set_disk_fault(:full)
      set_clock(until - 3s)
      wait(3s)
      set_disk_fault(:ok)
    }
    :outage => {
      power_loss()
      set_clock(until)
      start([])
    }
  }
}

test "whoever leaves at or after the release is in the race, however late it's flown" (
  way_in: WayIn,
  trainings: Backlog,
  holdup: Holdup,
  late_by: Milliseconds,
) {
  with_server(() => {
    (bob, cas) = bob_and_cas_enter(way_in, trainings)
    hold_up(holdup, until: first_release + Duration.from_ms(late_by))
    expect leave(cas, "cas").status() == 204

    move_clock(12h)
    wait(10s)
    expect fliers(bob.get(first_race)) == ["B", "C"]
    expect league(bob).0 == ["Loft of bob", "Loft of cas"]
  })
}

test "leaving doesn't wait for other members' race, or a training flight that's booked by hand" {
  with_server(() => {
    (bob, cas) = (member_at("bob", 0, 0), member_at("cas", 3000, 4000))
    expect enter(bob, first_race, add_bird(bob, "B")).status() == 201
    expect train(cas, [add_bird(cas, "C")], "zaventem", "{first_release}").status() == 201
    set_disk_fault(:full)
    wait_until(sunday_evening)
    expect leave(cas, "cas").status() == 507  // It gets as far as the disk.
  })
}

test "a member who left on Monday isn't in the race, though the power failed at once" {
  with_server(() => {
    (bob, cas) = bob_and_cas_enter()
    set_disk_fault(:slow(200ms))
    expect leave(cas, "cas").status() == 204
    power_loss()
    set_disk_fault(:ok)
    set_clock(moment(sunday_evening))
    simulate(only: [], () => {
      start([])
      wait(2s)
    })

    expect fliers(bob.get(first_race)) == ["B"] and league(bob) == (["Loft of bob"], 1)
  })
}

test "a member who leaves before a race's time isn't in it, whenever the server stops" {
  with_server(() => {
    (bob, cas) = (member_at("bob", 0, 0), member_at("cas", 3000, 4000))
    expect plan_race(cas, [add_bird(cas, "C")]).status() == 201
    set_disk_fault(:slow(100ms))
    expect leave(cas, "cas").status() == 204
    power_loss()
    set_disk_fault(:ok)
    wait_until(sunday_evening)
    simulate(only: [], () => {
      start([])
      wait(2s)
    })

    expect fliers(bob.get(first_race)) == [] and bob.get("/lofts").int_at("lofts.size") == 1
  })
}

test "a member who has left a moment before the release isn't in the race" {
  with_server(() => {
    (bob, cas) = bob_and_cas_enter()
    set_clock(first_release - 3s)
    wait(first_release + Duration.from_ms(each(-30..=5)) - Clock.now().round_down(1ms))
    asked = Clock.now()
    expect leave(cas, "cas").status() == 204
    answered = Clock.now()

    wait(2s)
    raced = fliers(bob.get(first_race))
    if answered < first_release { expect raced == ["B"] }
    if first_release <= asked { expect raced == ["B", "C"] }
  })
}

type Companions = Int where 0 <= it <= 3

test "whoever has left before the release is in neither the race nor its points" (
  way_in: WayIn,
  trainings: Backlog,
  holdup: Holdup,
  companions: Companions,
) {
  with_server(() => {
    (bob, cas) = bob_and_cas_enter(way_in, trainings)
    var leavers: List<(Text, TestClient)> = [("cas", cas)]
    for i in 0..companions {
      member = member_at("dirk{i}", 0, 0)
      expect enter(member, first_race, add_bird(member, "D")).status() == 201
      leavers.push(("dirk{i}", member))
    }

    statuses = tasks.map(leavers, ((name, member)) => leave(member, name).status())
    expect statuses.all(status => status == 204)
    hold_up(holdup, until: first_release)

    move_clock(12h)
    wait(10s)
    expect fliers(bob.get(first_race)) == ["B"] and league(bob).0 == ["Loft of bob"]
    expect bob.get("/lofts").int_at("lofts.size") == 1
  })
}

test "a leaver's loft keeps its own row in the league when another takes its name" {
  with_server(() => {
    (bob, cas) = (sign_up("bob"), sign_up("cas"))
    expect found_loft(cas, "De Toren", 3000, 4000).status() == 201
    expect enter(cas, first_race, add_bird(cas, "C")).status() == 201
    wait_until("2027-03-08T09:00:00Z")
    expect leave(cas, "cas").status() == 204

    wait(1m)
    expect found_loft(bob, "De Toren", 0, 0).status() == 201
    expect enter(bob, second_race, add_bird(bob, "B")).status() == 201
    wait_until("2027-03-15T09:00:00Z")
    row = `{"place":1,"loft":"De Toren","points":1,"races":1,"wins":1}`
    expect bob.get("/standings").json_at("standings") == "[{row},{row}]"
  })
}

// A program that prints the path of each plan in a stopped server's data.
fn print_stored_plans(_program: Str) -> u8 {
  {
    with saved_state.Store = saved_state_disk.open_in(database, "data") {
      for (_, id) in store.read_state(database.state(), state => state.plans.all().keys()) {
        Console.print("/plans/{id}")
      }

      database.close()
    }
  } catch _ {
    return 1
  }

  0
}

fn stored_plans() -> List<Text> {
  kill()
  run = run_command("", program: "stored_plans")
  expect run.exit_code == 0
  start([])
  run.stdout.lines().map(line => copy line)
}

test "all of a leaver's plans are deleted, even if that takes several batches" {
  set_time_limit(5m)
  scenarios.run(main.main, other_programs: print_stored_plans, () => {
    (ann, bob) = (member_at("ann", 3000, 4000), member_at("bob", 0, 0))

    // Each bird is retired before its plans' time, so they make no training flight.
    for _ in 0..30 {
      (a, at) = (add_bird(ann, "A"), "{Clock.now() + 1h}")
      _ = tasks.map_index(40, _ => path_of(plan_training(ann, [a], at)))
      expect ann.delete("/birds/{a}").status() == 204
      move_clock(10h)
    }

    bobs = path_of(plan_race(bob, [add_bird(bob, "B")], "2027-03-21"))
    expect ann.get("/trainings").int_at("trainings.size") == 0 and stored_plans().size == 1201

    expect leave(ann, "ann").status() == 204
    wait(1m)
    expect stored_plans() == [bobs]
  })
}
