// These tests break each rule in `State.rules` on purpose. The routes never do, so nothing else
// would notice if a rule were weakened or removed.
import ./basketing { carry_out }
import ./geography { Point, clubhouse }
import ./liberation { liberate }
import ./plan { Done, Pick }
import ./release { Kind }

fn loft_at(name: Str, east: Int) -> Loft { Loft { name, position: Point { east, north: 0 } } }

fn club() -> State {
  var state = State {}
  state.lofts.insert("ann", loft_at("Ann's", 0))
  state.birds.insert(("ann", "blue"), Bird("Blue", :stayer, :bold))
  state
}

// Returns the name of the rule that stops `user_id` from making this edit, or "" if none does.
fn broken_rule(before: State, user_id: Str, make_edit: fn(edit State)) -> Text {
  var after = copy before, tx = saved_state.fake_tx(user_id, Moment.epoch())
  make_edit(edit after)
  saved_state.run_rules(before, after, edit tx)
  if tx.broken_rule is some(broken) { broken.text() } else { "" }
}

test "a member can change only their own loft" {
  expect broken_rule(club(), "ann", state => state.lofts.remove("ann")) == ""
  expect broken_rule(club(), each("bo", ""), state => state.lofts.remove("ann"))
    == "a member can change only their own loft"
}

test "a loft is never moved or renamed" {
  changed = each(loft_at("Ann's", 1), loft_at("Anna's", 0))
  expect broken_rule(club(), "ann", state => state.lofts.put("ann", changed))
    == "a loft is never moved or renamed"
}

// Books Ann's bird for a release with the id "r".
fn club_with(kind: Kind) -> State {
  var state = club()
  state.releases.insert("r", Release { kind, site: :halle, at: Moment.epoch() })
  expect state.birds.update(("ann", "blue"), bird => {
    expect bird.book(Booking { release: "r", at: Moment.epoch() }, Moment.epoch())
  })

  state
}

fn club_after(kind: Kind) -> State {
  var state = club_with(kind)
  liberate(edit state, "r", seed: 1)
  state
}

test "only its owner or its flight can change a bird" {
  expect broken_rule(club(), "ann", state => state.birds.remove(("ann", "blue"))) == ""
  expect broken_rule(club_with(:race), "", state => liberate(edit state, "r", seed: 1)) == ""
  expect broken_rule(club_with(:race), each("bo", ""), state => state.birds.remove(("ann", "blue")))
    == "only its owner or its flight can change a bird"
}

test "a bird that's away, resting or booked can't be booked" {
  rule = "a bird that's away, resting or booked can't be booked"
  later = Moment.epoch() + 1000h

  // The change is made at the epoch, and this books the bird as if it were later.
  expect broken_rule(club_after(:race), "ann", state => {
    expect state.birds.update(("ann", "blue"), bird => {
      expect bird.book(Booking { release: "next", at: later }, later)
    })
  }) == rule

  var rebooked = Bird("Blue", :stayer, :bold)
  expect rebooked.book(Booking { release: "next", at: later }, later)
  expect broken_rule(club_with(:race), "ann", state => state.birds.put(("ann", "blue"), rebooked))
    == rule
  expect broken_rule(club(), "ann", state => {
    state.releases.insert("next", Release { kind: :race, site: :halle, at: later })
    state.birds.put(("ann", "blue"), rebooked)
  }) == ""
}

test "a bird's rest is never cut short" {
  expect broken_rule(club_after(:race), "ann", state => {
    state.birds.put(("ann", "blue"), Bird("Blue", :stayer, :bold))
  }) == "a bird's rest is never cut short"
}

test "a bird learns only landmarks that it flew past" {
  expect broken_rule(club_with(:race), "", state => {
    liberate(edit state, "r", seed: 1)
    state.tracks.put(("r", "blue"), [Fix { ms: 0, position: clubhouse }])
  }) == "a bird learns only landmarks that it flew past"

  expect broken_rule(club_after(:race), "ann", state => {
    state.birds.put(("ann", "twin"), state.birds.get(("ann", "blue")) else panic("it's there"))
  }) == "a bird learns only landmarks that it flew past"
}

test "a result never changes" {
  (raced, rule) = (club_after(:race), "a result never changes")
  expect broken_rule(raced, "", state => liberate(edit state, "r", seed: 2)) == rule
  expect broken_rule(raced, "ann", state => state.releases.remove("r")) == rule
  expect broken_rule(raced, "ann", state => state.tracks.put(("r", "blue"), [])) == rule
  expect broken_rule(raced, "ann", state => state.tracks.remove(("r", "blue"))) == rule
  expect broken_rule(club_after(:training("ann")), "bo", state => state.releases.remove("r"))
    == rule
}

// Puts Ann's bird back as new, but booked for this release.
fn rebook(edit state: State, release: Str, at: Moment) {
  var bird = Bird("Blue", :stayer, :bold)
  expect bird.book(Booking { release, at }, at)
  state.birds.put(("ann", "blue"), bird)
}

test "a booking is for a race or its owner's training, at that release's time" {
  (rule, at) = ("a booking is for a race or its owner's training, at its time", Moment.epoch() + 1h)
  var before = club()
  for (id, kind) in [
    ("race", Kind.race),
    ("own", Kind.training("ann")),
    ("bo's", Kind.training("bo")),
  ] {
    before.releases.insert(id, Release { kind, site: :halle, at })
  }

  before.releases.insert("flown", Release { kind: :race, site: :halle, at })
  liberate(edit before, "flown", seed: 1)

  expect broken_rule(before, "ann", state => rebook(edit state, each("race", "own"), at)) == ""
  expect broken_rule(before, "ann", state => rebook(edit state, "race", at + 1ms)) == rule
  for id in ["bo's", "flown", "missing"] {
    expect broken_rule(before, "ann", state => rebook(edit state, id, at)) == rule
  }
}

test "a bird is withdrawn only before its release, and retired only when it's ready" {
  rule = "a bird is withdrawn only in time, and retired only when it's ready"
  for (delay, expected) in [(1ms, ""), (0ms, rule)] {
    var before = club()
    rebook(edit before, "r", Moment.epoch() + delay)
    expect broken_rule(
      before,
      "ann",
      state => state.birds.put(("ann", "blue"), Bird("Blue", :stayer, :bold)),
    ) == expected
  }

  for before in [club_with(:race), club_after(:race)] {
    expect broken_rule(before, "ann", state => state.birds.remove(("ann", "blue"))) == rule
    expect broken_rule(before, "ann", state => {
      state.birds.remove(("ann", "blue"))
      state.lofts.remove("ann")
    }) == ""
  }
}

test "a release is never moved, and only its owner adds or cancels a training" {
  rule = "a release is never moved, and only its owner adds or cancels a training"
  training = Release { kind: :training("ann"), site: :halle, at: Moment.epoch() }
  var before = club()
  before.releases.insert("training", training)
  before.releases.insert("race", Release { ..training, kind: :race })

  for (user_id, expected) in [("ann", ""), ("bo", rule), ("", rule)] {
    expect broken_rule(before, user_id, state => state.releases.insert("new", training)) == expected
    expect broken_rule(before, user_id, state => state.releases.remove("training")) == expected
  }

  expect broken_rule(before, "ann", state => state.releases.remove("race")) == rule
  for changed in [
    Release { ..training, kind: :race },
    Release { ..training, site: :mons },
    Release { ..training, at: training.at + 1ms },
  ] {
    expect broken_rule(before, "ann", state => state.releases.put("training", changed)) == rule
  }
}

test "a release isn't flown early, and leaves no bird booked for it" {
  rule = "a release isn't flown early, and leaves no bird booked for it"
  var early = club()
  early.releases.insert("r", Release { kind: :race, site: :halle, at: Moment.epoch() + 1ms })
  expect broken_rule(early, "", state => liberate(edit state, "r", seed: 1)) == rule

  before = club_with(:training("ann"))
  flown = club_after(:training("ann")).releases.get("r") else panic("it's there")
  expect broken_rule(before, "ann", state => state.releases.put("r", flown)) == rule
  expect broken_rule(before, "ann", state => state.releases.remove("r")) == rule
}

fn plan_at(at: Moment) -> Plan {
  Plan { site: :halle, at, race: none, birds: [Pick { bird_id: "blue", bird_name: "Blue" }] }
}

fn club_planning(take plan: Plan) -> State {
  var state = club()
  state.plans.insert(("ann", "p"), plan)
  state
}

test "a member can change only their own plans" {
  (plan, rule) = (plan_at(Moment.epoch() + 1ms), "a member can change only their own plans")
  for (user_id, expected) in [("ann", ""), ("bo", rule), ("", rule)] {
    expect broken_rule(club(), user_id, state => state.plans.insert(("ann", "p"), plan)) == expected
    expect broken_rule(club_planning(plan), user_id, state => state.plans.remove(("ann", "p")))
      == expected
  }
}

test "a plan is made or canceled before its time, and done once" {
  rule = "a plan is made or canceled before its time, and done once"
  (due, later) = (plan_at(Moment.epoch()), plan_at(Moment.epoch() + 1ms))
  done = Done { fates: [:resting], training: none }
  for plan in [due, Plan { ..later, done }] {
    expect broken_rule(club(), "ann", state => state.plans.insert(("ann", "p"), plan)) == rule
    expect broken_rule(club_planning(plan), "ann", state => state.plans.remove(("ann", "p")))
      == rule
  }

  for (was, now) in [
    (later, Plan { ..later, site: :mons }),
    (later, Plan { ..later, done }),
    (due, Plan { ..due, birds: [], done }),
    (Plan { ..due, done }, due),
    (Plan { ..due, done }, Plan { ..due, done: Done { ..done, fates: [:away] } }),
  ] {
    expect broken_rule(club_planning(was), "ann", state => state.plans.put(("ann", "p"), now))
      == rule
  }
}

test "a member who has had 100 plans in 24 hours adds none" {
  (now, rule) = (Moment.epoch(), "a member who has had 100 plans in 24 hours adds none")
  for (owner, ago, expected) in [
    ("ann", -1us, ""),
    ("ann", 0s, rule),
    ("ann", 24h - 1us, rule),
    ("ann", 24h, ""),
    ("bo", 1h, ""),
  ] {
    var before = club()
    for i in 0..99 { before.plans.insert(("ann", "{i}"), plan_at(now - 1h)) }
    before.plans.insert((owner, "hundredth"), plan_at(now - ago))
    expect broken_rule(before, "ann", state => state.plans.insert(("ann", "p"), plan_at(now + 1h)))
      == expected
  }
}

test "while a plan is overdue, only plans change its owner's birds" {
  rule = "while a plan is overdue, only plans change its owner's birds"
  for (delay, expected) in [(1ms, ""), (0ms, rule)] {
    var before = club_planning(plan_at(Moment.epoch() + delay))
    before.releases.insert("r", Release { kind: :race, site: :halle, at: Moment.epoch() + 1h })
    expect broken_rule(before, "ann", state => state.birds.remove(("ann", "blue"))) == expected
    expect broken_rule(before, "ann", state => rebook(edit state, "r", Moment.epoch() + 1h))
      == expected
  }

  due = club_planning(plan_at(Moment.epoch()))
  expect broken_rule(due, "ann", state => carry_out(edit state, "ann", "p", training_id: "t")) == ""
}

test "a bird that a plan has released isn't withdrawn" {
  plan = Plan { ..plan_at(Moment.epoch() + 1h), race: each(none, "r") }
  var before = club_planning(plan)
  carry_out(edit before, "ann", "p", training_id: "t")
  unbooked = Bird("Blue", :stayer, :bold)
  expect broken_rule(before, "ann", state => state.birds.put(("ann", "blue"), unbooked))
    == "a bird that a plan has released isn't withdrawn"

  // This plan finds the bird booked for another flight.
  before = club_planning(plan)
  rebook(edit before, "other", plan.at)
  carry_out(edit before, "ann", "p", training_id: "t")
  expect broken_rule(before, "ann", state => state.birds.put(("ann", "blue"), unbooked)) == ""
}

test "plans and flights go in order of time" {
  (now, rule) = (Moment.epoch(), "plans and flights go in order of time")
  for (delay, plan_rule, flight_rule) in [(-1ms, rule, ""), (0ms, "", rule)] {
    var before = club_planning(plan_at(now))
    before.releases.insert("r", Release { kind: :race, site: :halle, at: now + delay })
    expect broken_rule(before, "ann", state => carry_out(edit state, "ann", "p", "t")) == plan_rule
    expect broken_rule(before, "", state => liberate(edit state, "r", seed: 1)) == flight_rule
  }

  var before = club_planning(plan_at(now))
  before.plans.insert(("ann", "first"), each(plan_at(now - 1ms), Plan {
    ..plan_at(now),
    race: "r",
  }))

  expect broken_rule(before, "ann", state => carry_out(edit state, "ann", "first", "t")) == ""
  expect broken_rule(before, "ann", state => carry_out(edit state, "ann", "p", "t")) == rule
}

test "a loft races at most 10 birds" {
  (kind, at) = (each(Kind.race, Kind.training("ann")), Moment.epoch() + 1h)
  var before = club(), booked = Bird("Mate", :stayer, :bold)
  before.releases.insert("r", Release { kind, site: :halle, at })
  expect booked.book(Booking { release: "r", at }, at)
  for i in 0..9 { before.birds.insert(("ann", "{i}"), booked) }
  before.birds.insert(("bo", "red"), booked)
  expect broken_rule(before, "ann", state => rebook(edit state, "r", at)) == ""

  before.birds.insert(("ann", "tenth"), booked)
  expect broken_rule(before, "ann", state => rebook(edit state, "r", at))
    == if kind is :race { "a loft races at most 10 birds" } else { "" }
}

test "a removed member's rows are deleted, apart from races, and nobody else's are" {
  kind: Kind = each(Kind.race, Kind.training("ann"))
  var state = club_after(kind), tx = saved_state.fake_tx("ann", Moment.epoch())
  state.lofts.insert("bo", loft_at("Bo's", 0))
  state.birds.insert(("bo", "red"), Bird("Red", :stayer, :bold))
  for i in 0..120 {
    owner = if i == 0 { "bo" } else { "ann" }
    state.releases.insert("t{i}", Release {
      kind: :training(owner),
      site: :halle,
      at: Moment.epoch(),
    })
  }

  for i in 0..2000 {
    state.plans.insert((if i == 0 { "bo" } else { "ann" }, "p{i}"), plan_at(Moment.epoch()))
  }

  while state.remove_member(edit tx, "ann") {}
  expect state.plans.all().keys() == [("bo", "p0")]
  expect state.lofts.all().keys() == ["bo"]
  expect state.birds.all().keys() == [("bo", "red")]
  expect state.releases.all().keys() == if kind is :race { ["r", "t0"] } else { ["t0"] }
  expect state.tracks.has(("r", "blue")) == (kind is :race)
}
