// Steps for the tests that run the real server on a simulated network, disk and clock. Each scene
// starts on Monday 2027-03-01, just after 09:00 UTC.
import json
import time
import server/scenarios { Reply, TestClient, anonymous, as_user, move_clock, wait }
import ./main

pub const first_race = "/races/2027-03-07"
pub const second_race = "/races/2027-03-14"

// Times in the first week. The first race is released on Sunday morning, and is over by evening.
pub const tuesday = "2027-03-02T10:00:00Z"
pub const first_release = moment("2027-03-07T08:00:00Z")
pub const sunday_evening = "2027-03-07T20:00:00Z"

pub fn with_server(scene: fn()) { scenarios.run(main.main, scene) }

pub fn sign_up(name: Str) -> TestClient { send_password("/join", name) }
pub fn log_in(name: Str) -> TestClient { send_password("/login", name) }

fn send_password(path: Str, name: Str) -> TestClient {
  as_user(name).with_login(anonymous().post(path, "name={name}&password={name}+password", :form))
}

pub fn leave(member: TestClient, name: Str) -> Reply {
  password = json.object().put("password", "{name} password").finish()
  member.with_timeout(1m).call("DELETE", "/me", password)
}

pub fn found_loft(member: TestClient, name: Str, east: Int, north: Int) -> Reply {
  position = json.object().put("east", east).put("north", north)
  member.post("/loft", json.object().put("name", name).object("position", position).finish())
}

// Signs up a member, whose loft is called "Loft of NAME".
pub fn member_at(name: Str, east: Int, north: Int) -> TestClient {
  member = sign_up(name)
  expect found_loft(member, "Loft of {name}", east, north).status() == 201
  member
}

// Returns the new bird's id.
pub fn add_bird(member: TestClient, name: Str) -> Text {
  member.post("/birds", json.object().put("name", name).finish()).text_at("id")
}

pub fn status_of(member: TestClient, bird: Str) -> Text {
  member.get("/birds/{bird}").text_at("status")
}

// Without a time, the birds are released at once.
pub fn train(member: TestClient, birds: List<Text>, site: Str, release_at: Str? = none) -> Reply {
  member.post("/trainings", json.encode(TrainingBody { birds, site, release_at }))
}

// A booking by hand and a plan are asked for in the same words.
data TrainingBody is json.Json { birds: List<Text>, site: Text, release_at: Text? }

pub fn enter(member: TestClient, race: Str, bird: Str) -> Reply {
  member.post("{race}/entries", json.object().put("bird", bird).finish())
}

pub fn plan_training(
  member: TestClient,
  birds: List<Text>,
  release_at: Str,
  site: Str = "zaventem",
) -> Reply {
  member.post("/plans", json.encode(TrainingBody { birds, site, release_at }))
}

pub fn plan_race(member: TestClient, birds: List<Text>, day: Str = "2027-03-07") -> Reply {
  member.post("/plans", json.object().put("birds", birds).put("race", day).finish())
}

// A refusal's status and its code, as in (409, "bird_away").
pub fn refusal(reply: Reply) -> (Int, Text) { (reply.status(), reply.text_at("error")) }

// The path of a plan that has just been made.
pub fn path_of(plan: Reply) -> Text {
  expect plan.status() == 201
  "/plans/{plan.text_at("id")}"
}

pub fn moment(text: Str) -> Moment { time.parse(text) else panic("it's a time") }
pub fn wait_until(text: Str) { wait(moment(text) - Clock.now()) }

// The clock moves by whole milliseconds, so this can end up to one late.
pub fn set_clock(to: Moment) { move_clock(to - Clock.now().round_down(1ms)) }

// Waits until this long after the first race's release, or before it if the offset is negative.
pub fn wait_for_first_race(offset: Duration = 1s) { wait(first_release + offset - Clock.now()) }

// Returns what became of each of a plan's birds, as in "released away".
pub fn outcomes(member: TestClient, plan_path: Str) -> Text {
  plan = member.get(plan_path)
  expect plan.text_at("stage") == "done" and not plan.body.contains("outlook")
  List.filled_by(plan.int_at("birds.size"), i => plan.text_at("birds.{i}.outcome")).join(" ")
}

// Returns what a waiting plan says of each of its birds, as in "ready unsure".
pub fn outlooks(plan: Reply) -> Text {
  expect plan.text_at("stage") == "waiting" and not plan.body.contains("outcome")
  List.filled_by(plan.int_at("birds.size"), i => plan.text_at("birds.{i}.outlook")).join(" ")
}

// Returns the names of the birds in a race or a training flight, in alphabetical order.
pub fn fliers(report: Reply) -> List<Text> {
  List.filled_by(report.int_at("birds.size"), i => report.text_at("birds.{i}.bird")).sorted()
}

// Returns the report of the training flight that a plan made.
pub fn flight_of(member: TestClient, plan_path: Str) -> Reply {
  member.get("/trainings/{member.get(plan_path).text_at("training")}")
}
