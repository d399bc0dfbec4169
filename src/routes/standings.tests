import server/scenarios { hour, wait }
import /src/scenes {
  add_bird, enter, first_race, log_in, member_at, moment, set_clock, wait_for_first_race,
  wait_until, with_server,
}

with scenarios

test "a race counts in the standings once it's over, and only in its own season" {
  with_server(() => {
    ann = member_at("ann", 0, 0)
    expect enter(ann, first_race, add_bird(ann, "Blauwe")).status() == 201
    wait_for_first_race()
    expect ann.get("/standings").json_at("standings") == "[]"

    wait(3 * hour)
    expect ann.get("/standings").json_at("standings")
      == `[{"place":1,"loft":"Loft of ann","points":1,"races":1,"wins":1}]`
    expect ann.get("/standings?season=2027").json_at("standings") == "[]"
  })
}

test "a bird that's retired keeps its result, its track and its points" {
  with_server(() => {
    (ann, bob) = (member_at("ann", 3000, 4000), member_at("bob", 0, 0))
    a = add_bird(ann, "A")
    expect enter(ann, first_race, a).status() == 201
    wait_until("2027-03-13T09:00:00Z")
    paths: List<Text> = [first_race, "{first_race}/tracks/{a}", "/standings"]
    before = paths.map(path => bob.get(path))
    expect before.all(reply => reply.status() == 200)

    expect ann.delete("/birds/{a}").status() == 204
    expect paths.map(path => bob.get(path).body) == before.map(reply => reply.body)
    expect bob.get("/standings").int_at("standings.0.points") == 1
  })
}

test "without a season, the program and the league move on to the next winter in August" {
  with_server(() => {
    _ = member_at("ann", 3000, 4000)
    for (now, season) in [("2027-07-31T12:00:00Z", 2026), ("2027-08-01T12:00:00Z", 2027)] {
      set_clock(moment(now))
      ann = log_in("ann")
      expect ann.get("/races").int_at("season") == season
      expect ann.get("/standings").int_at("season") == season
    }
  })
}
