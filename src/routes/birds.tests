import server/scenarios
import /src/scenes { add_bird, member_at, refusal, sign_up, with_server }

with scenarios

test "a member invents birds, and retires one" {
  with_server(() => {
    ann = member_at("ann", 0, 0)
    first = add_bird(ann, "Blauwe")
    second = ann.post("/birds", `{"name":"Kleine Dirk","build":"stayer","temper":"bold"}`)
    expect second.status() == 201
    expect ann.get("/birds/{second.text_at("id")}").text_at("temper") == "bold"

    expect ann.delete("/birds/{first}").status() == 204
    expect ann.get("/birds/{first}").status() == 404
    birds = ann.get("/birds")
    expect birds.int_at("birds.size") == 1 and birds.text_at("birds.0.name") == "Kleine Dirk"
  })
}

test "a bird needs a loft, a name and a real build" {
  with_server(() => {
    expect refusal(sign_up("bo").post("/birds", `{"name":"Blauwe"}`)) == (409, "no_loft")

    ann = member_at("ann", 0, 0)
    for body in [`{}`, `{"name":" "}`, `{"name":"Blauwe","build":"falcon"}`] {
      expect ann.post("/birds", body).status() == 400
    }
  })
}

test "a loft holds 20 birds" {
  with_server(() => {
    ann = member_at("ann", 0, 0)
    for i in 0..20 { _ = add_bird(ann, "Bird {i}") }
    expect refusal(ann.post("/birds", `{"name":"One more"}`)) == (409, "loft_full")
  })
}
