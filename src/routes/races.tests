import tasks
import server/scenarios { day, hour, minute, move_clock, set_disk_fault, start, wait }
import /src/scenes {
  add_bird, enter, first_race, first_release, fliers, member_at, plan_race, refusal, second_race,
  set_clock, status_of, train, tuesday, wait_for_first_race, with_server,
}

with scenarios

test "the program lists the winter's races, and only the next takes entries" {
  with_server(() => {
    ann = member_at("ann", 0, 0)
    program = ann.get("/races")
    expect program.int_at("season") == 2026 and program.int_at("races.size") == 17
    expect program.text_at("races.12.stage") == "finished"
      and program.text_at("races.13.stage") == "planned"
    expect ann.get("/races?season=2027").text_at("races.0.id") == "2027-12-05"
    expect ann.get("/races/next").text_at("id") == "2027-03-07"

    blue = add_bird(ann, "Blauwe")
    expect refusal(enter(ann, "/races/2027-02-28", blue)) == (409, "released")
    expect refusal(enter(ann, second_race, blue)) == (409, "not_open")
    expect enter(ann, "/races/2027-03-06", blue).status() == 404
    expect enter(ann, first_race, blue).status() == 201
  })
}

test "entries are secret until the release, and can be withdrawn until then" {
  with_server(() => {
    (ann, bo) = (member_at("ann", 0, 0), member_at("bo", 5000, 0))
    (blue, red) = (add_bird(ann, "Blauwe"), add_bird(ann, "Rode"))
    for bird in [blue, red] { expect enter(ann, first_race, bird).status() == 201 }
    expect ann.get(first_race).int_at("birds.size") == 2
      and bo.get(first_race).int_at("birds.size") == 0

    expect enter(bo, first_race, blue).status() == 404
    expect bo.delete("{first_race}/entries/{red}").status() == 404
    expect ann.delete("{second_race}/entries/{red}").status() == 404
    expect ann.delete("{first_race}/entries/{red}").status() == 204
      and status_of(ann, red) == "ready"

    wait_for_first_race()
    expect refusal(ann.delete("{first_race}/entries/{blue}")) == (409, "released")
    expect refusal(enter(ann, first_race, red)) == (409, "released")
    race = bo.get(first_race)
    expect race.int_at("birds.size") == 1 and race.text_at("birds.0.status") == "flying"
  })
}

test "a bird that's away or resting can't be entered in another race" {
  with_server(() => {
    ann = member_at("ann", 0, 0)
    blue = add_bird(ann, "Blauwe")
    expect enter(ann, first_race, blue).status() == 201
    expect refusal(enter(ann, first_race, blue)) == (409, "bird_booked")

    wait_for_first_race()
    expect refusal(enter(ann, second_race, blue)) == (409, "bird_away")
    wait(2 * day + minute)
    expect refusal(enter(ann, second_race, blue)) == (409, "bird_resting")
    wait(4 * day + 20 * hour)
    expect enter(ann, second_race, blue).status() == 201
  })
}

test "setting the clock back doesn't reopen a race, or have it flown again" {
  with_server(() => {
    ann = member_at("ann", 0, 0)
    (blue, red) = (add_bird(ann, "Blauwe"), add_bird(ann, "Rode"))
    expect enter(ann, first_race, blue).status() == 201
    wait_for_first_race()
    wait(4 * hour)
    result = ann.get(first_race).body

    move_clock(-5 * hour)
    expect refusal(enter(ann, first_race, red)) == (409, "released")
    expect ann.delete("{first_race}/entries/{blue}").status() == 404
    expect refusal(train(ann, [blue], "halle")) == (409, "bird_away")
    wait(5 * hour)
    expect ann.get(first_race).body == result
  })
}

test "a bird that's withdrawn as the race is released either flies or stays ready" {
  with_server(() => {
    (ann, bo) = (member_at("ann", 0, 0), member_at("bo", 5000, 0))
    (blue, red) = (add_bird(ann, "Blauwe"), add_bird(bo, "Rode"))
    expect enter(ann, first_race, blue).status() == 201
    wait_for_first_race(offset: -each(0ms, 1ms, 3ms))
    statuses = simulate(only: [], () => tasks.map_index(2, i => {
      if i == 0 {
        ann.delete("{first_race}/entries/{blue}").status()
      } else {
        enter(bo, first_race, red).status()
      }
    }))

    wait(minute)
    expect statuses[0] is 204 | 409 and statuses[1] is 201 | 409
    for (owner, bird, flies) in [(ann, blue, statuses[0] == 409), (bo, red, statuses[1] == 201)] {
      expect owner.get(first_race).contains(bird) == flies
      expect status_of(owner, bird) == if flies { "away" } else { "ready" }
    }
  })
}

test "a race isn't finished while its only entry or plan is being saved" {
  with_server(() => {
    (ann, bob) = (member_at("ann", 3000, 4000), member_at("bob", 0, 0))
    (a, is_planned) = (add_bird(ann, "A"), each(false, true))
    set_disk_fault(:slow(200ms))
    set_clock(first_release - 3s)
    wait(3s - 50ms)
    (sent, stages) = tasks.all(
      () => if is_planned { plan_race(ann, [a]) } else { enter(ann, first_race, a) },
      () => {
        wait(100ms)
        tasks.all(
          () => bob.get(first_race).text_at("stage"),
          () => bob.get("/races").text_at("races.13.stage"),
        )
      },
    )

    expect sent.status() == 201 and stages == ("flying", "flying")
    wait(2s)
    expect fliers(bob.get(first_race)) == ["A"]
  })
}

// Each of these puts Ann's bird in the race. The last frees it for a plan.
type LastRequest = enter | plan | cancel_training
type Milliseconds = Int where 0 <= it <= 300

table DiskSpeed | delay: Duration {
  quick         | 1ms
  slow          | 200ms
  crawling      | 20s
  stuck         | 100s
}

test "a race that has been seen as finished never changes, however long a save takes" (
  last: LastRequest,
  early_by: Milliseconds,
  disk: DiskSpeed,
) {
  with_server(() => {
    (ann, bob) =
      (member_at("ann", 3000, 4000).with_timeout(1h), member_at("bob", 0, 0).with_timeout(1h))
    a = add_bird(ann, "A")
    var training = ""
    if last is :cancel_training {
      training = train(ann, [a], "zaventem", "2027-03-09T10:00:00Z").text_at("id")
      expect plan_race(ann, [a]).status() == 201
    }

    set_clock(first_release - 3s)
    wait(3s - Duration.from_ms(early_by))
    set_disk_fault(:slow(disk.delay))
    (_, looks) = tasks.all(
      () => match last {
        :enter => enter(ann, first_race, a)
        :plan => plan_race(ann, [a])
        :cancel_training => ann.delete("/trainings/{training}")
      },
      () => tasks.map([0ms, 3ms, 50ms, 2s, 31s, 45s, 61s, 90s], after => {
        wait_for_first_race(offset: after)
        tasks.all(() => bob.get(first_race), () => bob.get("/races"))
      }),
    )

    set_disk_fault(:ok)
    wait(disk.delay + 2s)
    move_clock(5h)
    result = bob.get(first_race)
    expect result.text_at("stage") == "finished"
    for (race, program) in looks {
      if race.contains("finished") { expect race.body == result.body }
      if program.status() == 200 and program.text_at("races.13.stage") == "finished" {
        expect fliers(result) == []
      }
    }
  })
}

type NoBird = nothing | withdrawn | withdrawn_late | plan_of_retired

test "a race with no birds ends after half a minute, whatever was withdrawn, planned or held up" {
  with_server(() => {
    (ann, bob) = (member_at("ann", 3000, 4000), member_at("bob", 0, 0))
    (a, why) = (add_bird(ann, "A"), each(NoBird.all))
    if why is :withdrawn | :withdrawn_late { expect enter(ann, first_race, a).status() == 201 }
    if why is :withdrawn {
      expect ann.delete("{first_race}/entries/{a}").status() == 204
    }

    if why is :plan_of_retired {
      expect plan_race(ann, [a]).status() == 201 and ann.delete("/birds/{a}").status() == 204
    }

    set_disk_fault(:slow(200ms), optional: true)
    set_clock(first_release - 3s)
    wait(3s - 50ms)
    if why is :withdrawn_late {
      expect ann.delete("{first_race}/entries/{a}").status() == 204
    }

    if each(false, true) { set_disk_fault(:full, optional: true) }
    for (after, stage) in [
      (1s, "flying"),
      (29_900ms, "flying"),
      (30_010ms, "finished"),
      (61s, "finished"),
    ] {
      wait_for_first_race(offset: after)
      race = bob.get(first_race)
      expect race.text_at("stage") == stage and fliers(race) == [] and not race.contains("wind")
      expect bob.get("/races").text_at("races.13.stage") == stage
    }

    set_disk_fault(:ok)
    start([])
    expect bob.get(first_race).text_at("stage") == "finished"
  })
}

test "a race with no birds ends though a full disk has held the timetable up for days" {
  with_server(() => {
    (ann, bob) = (member_at("ann", 3000, 4000), member_at("bob", 0, 0))
    expect train(ann, [add_bird(ann, "A")], "zaventem", tuesday).status() == 201
    set_disk_fault(:full)
    wait_for_first_race()
    wait(30s)
    expect bob.get(first_race).text_at("stage") == "finished"
  })
}

test "an entry whose save failed doesn't turn up after a restart in a race that had finished" {
  with_server(() => {
    (ann, bob) = (member_at("ann", 3000, 4000), member_at("bob", 0, 0))
    a = add_bird(ann, "A")
    set_clock(first_release - 3s)
    wait(3s - each(3ms, 50ms))
    set_disk_fault(each(scenarios.DiskFault.error, scenarios.DiskFault.full))
    expect enter(ann, first_race, a).status() >= 500
    wait(61s)
    seen = bob.get(first_race)

    scenarios.kill()
    set_disk_fault(:ok)
    start([])
    if seen.text_at("stage") == "finished" { expect bob.get(first_race).body == seen.body }
  })
}

test "a loft enters at most 10 birds, even if it sends them all at once" {
  with_server(() => {
    ann = member_at("ann", 0, 0)
    birds = List.filled_by(11, i => add_bird(ann, "Bird {i}"))
    for bird in birds[2..] { expect enter(ann, first_race, bird).status() == 201 }

    statuses =
      simulate(only: [], () => tasks.map_index(2, i => enter(ann, first_race, birds[i]).status()))
    expect statuses.sorted() == [201, 409] and ann.get(first_race).int_at("birds.size") == 10
  })
}

test "when a bird is entered and sent training at once, only one succeeds" {
  with_server(() => {
    ann = member_at("ann", 0, 0)
    blue = add_bird(ann, "Blauwe")
    statuses = simulate(only: [], () => tasks.map_index(2, i => {
      if i == 0 {
        enter(ann, first_race, blue).status()
      } else {
        train(ann, [blue], "halle").status()
      }
    }))

    expect statuses.sorted() == [201, 409]
  })
}

test "members return to arrival times, tracks and a ranking by speed" {
  with_server(() => {
    (ann, bo) = (member_at("ann", -10_000, -15_000), member_at("bo", 10_000, 15_000))
    birds = List.filled_by(6, i => add_bird(if i < 3 { ann } else { bo }, "Bird {i}"))
    expect train(ann, copy birds[..3], "quievrain").status() == 201
    expect train(bo, copy birds[3..], "quievrain").status() == 201
    wait_for_first_race(offset: 1s - hour)
    for i, bird in birds {
      expect enter(if i < 3 { ann } else { bo }, first_race, bird).status() == 201
    }

    wait(4 * hour)
    race = bo.get(first_race)
    expect race.text_at("stage") == "finished" and race.int_at("birds.size") == 6
    for i in 0..6 {
      is_anns = race.text_at("birds.{i}.loft") == "Loft of ann"
      expect race.int_at("birds.{i}.distance_m") == if is_anns { 71_088 } else { 106_984 }
      expect race.int_at("birds.{i}.place") == i + 1
    }

    for i in 1..6 {
      expect race.int_at("birds.{i - 1}.distance_m") * race.int_at("birds.{i}.time_ms")
        > race.int_at("birds.{i}.distance_m") * race.int_at("birds.{i - 1}.time_ms")
    }

    (own, rivals) =
      (ann.get("{first_race}/tracks/{birds[0]}"), bo.get("{first_race}/tracks/{birds[0]}"))
    expect own.int_at("fixes.size") == rivals.int_at("fixes.size")
    expect own.contains("recognized") and not rivals.contains("recognized")
  })
}
