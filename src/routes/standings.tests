import server/scenarios { hour }
import /src/scenes { add_bird, enter, first_race, member_at, wait_for_first_race, with_server }

test "a race counts in the standings once it's over, and only in its own season" with scenarios {
  with_server(() => {
    ann = member_at("ann", 0, 0)
    expect enter(ann, first_race, add_bird(ann, "Blauwe")).status() == 201
    wait_for_first_race()
    expect ann.get("/standings").json_at("standings") == "[]"

    scenarios.wait(3 * hour)
    expect ann.get("/standings").json_at("standings")
      == `[{"place":1,"loft":"Loft of ann","points":1,"races":1,"wins":1}]`
    expect ann.get("/standings?season=2027").json_at("standings") == "[]"
  })
}
