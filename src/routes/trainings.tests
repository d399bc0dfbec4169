import time
import server/scenarios { day, hour, kill, minute, start, wait }
import /src/scenes { add_bird, member_at, refusal, status_of, train, tuesday, with_server }

with scenarios

test "a training flight teaches its birds the landmarks on the way, once they're home" {
  with_server(() => {
    ann = member_at("ann", 0, 0)
    (blue, idle) = (add_bird(ann, "Blauwe"), add_bird(ann, "Idle"))
    path = "/trainings/{train(ann, [blue], "zaventem").text_at("id")}"

    wait(5 * minute)
    expect ann.get(path).text_at("stage") == "flying" and not ann.get(path).contains("arrived_at")
    away = ann.get("/birds/{blue}")
    expect away.text_at("status") == "away" and away.json_at("landmarks") == "[]"
    expect not away.contains("ready_at")

    wait(hour)
    report = ann.get(path)
    expect report.text_at("stage") == "finished" and report.int_at("birds.size") == 1
    expect report.text_at("birds.0.status") == "home"
      and report.int_at("birds.0.distance_m") == 14_305

    home = ann.get("/birds/{blue}")
    expect home.text_at("status") == "resting" and home.contains("ready_at")
    expect home.contains("zaventem") and home.contains("mechelen") and not home.contains("halle")
    expect ann.get("/birds/{idle}").json_at("landmarks") == "[]"
  })
}

test "a bird that flew alone rests for 6 hours, and 45 minutes for each minute that it began" {
  with_server(() => {
    ann = member_at("ann", 0, 0)
    blue = add_bird(ann, "Blauwe")
    path = "/trainings/{train(ann, [blue], each("zaventem", "mons")).text_at("id")}"
    wait(3 * hour)

    report = ann.get(path)
    arrived_at = time.parse(report.text_at("birds.0.arrived_at")) else panic("it's a time")
    ready_at = arrived_at + 6h + 45m * report.int_at("birds.0.time_ms").ceil_div(60_000)
    expect ann.get("/birds/{blue}").text_at("ready_at") == "{ready_at}"

    wait(ready_at - 1s - Clock.now())
    expect refusal(train(ann, [blue], "halle")) == (409, "bird_resting")
    wait(1s)
    expect train(ann, [blue], "halle").status() == 201
  })
}

test "a track grows as its bird flies, and ends at the loft" {
  with_server(() => {
    ann = member_at("ann", 1000, 2000)
    (blue, red) = (add_bird(ann, "Blauwe"), add_bird(ann, "Rode"))
    path = "/trainings/{train(ann, [blue, red], "halle", tuesday).text_at("id")}"
    expect ann.get("{path}/tracks/{blue}").status() == 404

    wait(day + 70 * minute + 30s)
    so_far = ann.get("{path}/tracks/{blue}")
    expect so_far.int_at("fixes.size") == 11
      and so_far.text_at("fixes.10.at") == "2027-03-02T10:10:00.000Z"
    expect so_far.int_at("fixes.0.north") == -32_500 and so_far.int_at("fixes.1.flock_size") == 2

    wait(hour)
    winner = ann.get(path)
    whole = ann.get("{path}/tracks/{winner.text_at("birds.0.bird_id")}")
    last = "fixes.{whole.int_at("fixes.size") - 1}"
    expect whole.int_at("{last}.east") == 1000 and whole.int_at("{last}.north") == 2000
    expect whole.text_at("{last}.at") == winner.text_at("birds.0.arrived_at")
  })
}

test "a bird recognizes a site on its second visit, and not on its first" {
  with_server(() => {
    ann = member_at("ann", 0, 0)
    blue = add_bird(ann, "Blauwe")
    first = train(ann, [blue], "halle").text_at("id")
    wait(4 * day)
    second = train(ann, [blue], "halle").text_at("id")
    wait(2 * hour)

    expect not ann.get("/trainings/{first}/tracks/{blue}").contains("recognized")
    expect ann.get("/trainings/{second}/tracks/{blue}").text_at("fixes.0.recognized") == "halle"
  })
}

test "a bird can't be sent off or retired while it's booked, away or resting" {
  with_server(() => {
    ann = member_at("ann", 0, 0)
    (blue, red) = (add_bird(ann, "Blauwe"), add_bird(ann, "Rode"))
    expect train(ann, [blue], "halle", tuesday).status() == 201

    for (delay, code) in [
      (0s, "bird_booked"),
      (day + 65 * minute, "bird_away"),
      (2 * hour, "bird_resting"),
    ] {
      wait(delay)
      expect refusal(train(ann, [red, blue], "halle")) == (409, code)
      expect refusal(ann.delete("/birds/{blue}")) == (409, code)
      expect status_of(ann, red) == "ready"
    }

    wait(2 * day)
    expect train(ann, [red, blue], "halle").status() == 201
  })
}

test "a training flight can be canceled until its release" {
  with_server(() => {
    ann = member_at("ann", 0, 0)
    blue = add_bird(ann, "Blauwe")
    booked = train(ann, [blue], "halle", tuesday)
    expect booked.text_at("stage") == "planned" and booked.text_at("birds.0.status") == "booked"
    expect ann.delete("/trainings/{booked.text_at("id")}").status() == 204
    expect status_of(ann, blue) == "ready" and ann.get("/trainings").int_at("trainings.size") == 0

    released = train(ann, [blue], "halle")
    expect refusal(ann.delete("/trainings/{released.text_at("id")}")) == (409, "released")
  })
}

test "a training flight that makes no sense is refused" {
  with_server(() => {
    (ann, bo) = (member_at("ann", 0, 0), member_at("bo", 0, 0))
    blue = add_bird(ann, "Blauwe")
    expect train(ann, [], "halle").status() == 400
    expect train(ann, [blue, blue], "halle").status() == 400
    expect train(ann, [blue], "barcelona").status() == 400
    expect refusal(train(ann, [blue], "mechelen")) == (400, "too_close")
    expect refusal(train(ann, [blue], "halle", "2027-03-01T08:00:00Z")) == (400, "in_the_past")
    expect train(bo, [blue], "halle").status() == 404
  })
}

test "a release that falls due while the server is down is flown as of its own time" {
  with_server(() => {
    ann = member_at("ann", 0, 0)
    id = train(ann, [add_bird(ann, "Blauwe")], "zaventem", tuesday).text_at("id")
    kill()
    wait(3 * day)
    start([])
    wait(minute)
    expect ann.get("/trainings/{id}").text_at("birds.0.arrived_at").starts_with("2027-03-02T10:")
  })
}

test "training flights are listed in pages, latest first" {
  with_server(() => {
    ann = member_at("ann", 0, 0)
    for site in ["halle", "mons"] {
      expect train(ann, [add_bird(ann, site)], site).status() == 201
    }

    first = ann.get("/trainings?limit=1")
    second = ann.get("/trainings?limit=1&from={first.text_at("next")}")
    expect first.text_at("trainings.0.site") == "mons"
    expect second.text_at("trainings.0.site") == "halle" and second.json_at("next") == "null"
  })
}

test "a training flight can't be booked for a time that RFC 3339 can't write" {
  with_server(() => {
    ann = member_at("ann", 0, 0)
    blue = add_bird(ann, "Blauwe")
    for at in ["9999-12-31T23:59:59-05:00", "9999-12-31T23:59:60Z"] {
      expect train(ann, [blue], "halle", at).status() == 400
    }

    expect train(ann, [blue], "halle", "9999-12-31T18:59:59.999-05:00").text_at("release_at")
      == "9999-12-31T23:59:59.999Z"
  })
}
