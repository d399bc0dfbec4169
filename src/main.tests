// Tests of the whole server. The first two find each route by themselves.
import server/access_test { Customer }
import server/request_search
import server/scenarios { day, wait }
import ./scenes { add_bird, enter, first_race, log_in, member_at, sign_up, train, with_server }

with scenarios

// If a test can't make a route work, send that route a request here.
fn set_up_customer(name: Str) -> Customer {
  (owner, spare) = (member_at(name, 3000, 4000), log_in(name))
  _ = add_bird(owner, "Spare of {name}")
  team = [add_bird(owner, "Flier of {name}"), add_bird(owner, "Mate of {name}")]
  training = train(owner, team, "hofstade").text_at("id")
  wait(1s)
  expect owner.get("/trainings/{training}/tracks/{team[0]}").status() == 200
  expect train(owner, [add_bird(owner, "Waiter of {name}")], "halle", "2027-03-05T10:00:00Z")
      .status()
    == 201
  racer = add_bird(owner, "Racer of {name}")
  expect enter(owner, first_race, racer).status() == 201
  expect owner.delete("{first_race}/entries/{racer}").status() == 204
  expect enter(owner, first_race, racer).status() == 201
  Customer { people: [owner], leavers: [(spare, spare.new_request("POST", "/logout", ""))] }
}

test "each route keeps members apart" {
  set_time_limit(5m)
  access_test.run(with_server, set_up_customer, [:shared_reply("GET /lofts")])
}

// This sends thousands of generated requests, and fails if one breaks a rule in state.stet, causes
// a panic or gets a 500.
test "no sequence of requests breaks a rule" (seed: request_search.Seed) {
  request_search.run(with_server, seed, set_up_customer)
}

test "an old session needs the password to delete the account" {
  with_server(() => {
    ann = sign_up("ann")
    wait(day)
    expect ann.delete("/me").status() == 403
    expect ann.call("DELETE", "/me", `{"password":"ann password"}`).status() == 204
  })
}
