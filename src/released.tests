// Tests that a bird that a plan shows as `released` flies. Carrying out the plan and flying its
// birds are two changes, and these try to get between them.
import tasks
import server/scenarios { TestClient, move_clock, set_disk_fault, start, wait }
import ./scenes {
  add_bird, enter, first_race, first_release, fliers, flight_of, leave, member_at, outcomes,
  path_of, plan_race, plan_training, refusal, set_clock, train, wait_for_first_race, with_server,
}

with scenarios

// Turns the disk slow a second before the first race.
fn slow_down() {
  set_clock(first_release - 3s)
  wait(2s)
  set_disk_fault(:slow(200ms))
}

// 100 ms after the release, a plan of that time is still being saved. 5 s after, it has been flown.
fn set_clock_back(after: Duration) {
  wait_for_first_race(offset: after)
  move_clock(-5m)
}

test "a bird that a plan has released can't be withdrawn once the clock is set back" {
  with_server(() => {
    ann = member_at("ann", 3000, 4000)
    a = add_bird(ann, "A")
    plan = path_of(plan_race(ann, [a]))
    if each(false, true) { expect enter(ann, first_race, a).status() == 201 }
    slow_down()
    set_clock_back(after: each(100ms, 5s))
    wait(2s)
    if each(false, true) { start([]) }
    expect outcomes(ann, plan) == "released"
    expect refusal(ann.delete("{first_race}/entries/{a}")) == (409, "released")

    wait(5h)
    expect fliers(ann.get(first_race)) == ["A"]
  })
}

test "a plan doesn't hold an entry that it doesn't list" {
  with_server(() => {
    ann = member_at("ann", 3000, 4000)
    (a, b) = (add_bird(ann, "A"), add_bird(ann, "B"))
    expect plan_race(ann, [a]).status() == 201 and enter(ann, first_race, b).status() == 201
    slow_down()
    set_clock_back(after: 100ms)
    expect ann.delete("{first_race}/entries/{b}").status() == 204
  })
}

test "a plan's training flight can't be canceled once the clock is set back" {
  with_server(() => {
    ann = member_at("ann", 3000, 4000)
    plan = path_of(plan_training(ann, [add_bird(ann, "A")], "{first_release}"))
    slow_down()
    set_clock_back(after: each(100ms, 5s))
    wait(2s)
    if each(false, true) { start([]) }
    expect outcomes(ann, plan) == "released"
    expect refusal(ann.delete("/trainings/{ann.get(plan).text_at("training")}"))
      == (409, "released")

    wait(5h)
    flight = flight_of(ann, plan)
    expect flight.text_at("stage") == "finished" and fliers(flight) == ["A"]
  })
}

test "leaving waits for a bird that a plan has released, even if the clock is set back" {
  with_server(() => {
    (ann, bob) = (member_at("ann", 3000, 4000), member_at("bob", 0, 0))
    plan = path_of(plan_race(ann, [add_bird(ann, "A")]))
    slow_down()
    set_clock_back(after: 100ms)
    wait(2s)
    expect outcomes(ann, plan) == "released"
    refused = leave(ann, "ann")
    expect refusal(refused) == (503, "catching_up")

    set_clock(first_release)
    expect leave(ann, "ann").status() == 204 and fliers(bob.get(first_race)) == ["A"]
  })
}

test "a request to leave waits for a bird that's released while it's under way" {
  with_server(() => {
    (ann, bob) = (member_at("ann", 3000, 4000), member_at("bob", 0, 0))
    plan = path_of(plan_race(ann, [add_bird(ann, "A")]))
    slow_down()

    // After these, checking her password takes over a second.
    for _ in 0..5 { expect leave(ann, "wrong").status() == 403 }
    (left, _) = tasks.all(
      () => leave(ann, "ann"),
      () => {
        set_clock_back(after: 100ms)
        wait(250ms)
        expect outcomes(ann, plan) == "released"
      },
    )

    wait(5h)
    expect fliers(bob.get(first_race)) == ["A"] and refusal(left) == (503, "catching_up")
  })
}

type Step = withdraw | retire | train | cancel_plan | leave | restart | set_back(seconds: u16)
type Steps = List<Step> where it.size <= 5
type Milliseconds = Int where 250 <= it <= 600

test "whatever its owner and the clock do next, a bird that's shown as released flies" (
  seen_after: Milliseconds,
  steps: Steps,
) {
  with_server(() => {
    (ann, bob) = (member_at("ann", 3000, 4000).with_timeout(1m), member_at("bob", 0, 0))
    a = add_bird(ann, "A")
    plan = path_of(plan_race(ann, [a]))

    // Bob's plan is saved between hers and the flight.
    expect plan_training(bob, [add_bird(bob, "B")], "{first_release}").status() == 201
    slow_down()
    wait(1s + Duration.from_ms(seen_after))
    expect outcomes(ann, plan) == "released"
    for step in steps {
      match step {
        :withdraw => _ = ann.delete("{first_race}/entries/{a}")
        :retire => _ = ann.delete("/birds/{a}")
        :train => _ = train(ann, [a], "zaventem")
        :cancel_plan => _ = ann.delete(plan)
        :leave => _ = leave(ann, "ann")
        :restart => start([])
        :set_back(seconds) => move_clock(-1s * Int(seconds))
      }
    }

    set_clock(first_release + 5h)
    wait(3s)
    expect fliers(bob.get(first_race)) == ["A"]
  })
}
