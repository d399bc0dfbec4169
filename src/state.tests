// These tests break each rule in `State.rules` on purpose. The routes never do, so nothing else
// would notice if a rule were weakened or removed.
import ./geography { Point }

fn loft_at(name: Str, east: Int) -> Loft { Loft { name, position: Point { east, north: 0 } } }

fn club() -> State {
  var state = State {}
  state.lofts.insert("ann", loft_at("Ann's", 0))
  state.birds.insert(("ann", "blue"), Bird("Blue", :stayer, :bold))
  state
}

// Returns the name of the rule that stops `user_id` from making this edit, or "" if none does.
fn broken_rule(before: State, user_id: Str, make_edit: fn(edit State)) -> Text {
  var after = copy before, tx = saved_state.fake_tx(user_id, Moment.epoch())
  make_edit(edit after)
  saved_state.run_rules(before, after, edit tx)
  if tx.broken_rule is some(broken) { broken.text() } else { "" }
}

test "a member can change only their own loft" {
  expect broken_rule(club(), "ann", state => state.lofts.remove("ann")) == ""
  expect broken_rule(club(), each("bo", ""), state => state.lofts.remove("ann"))
    == "a member can change only their own loft"
}

test "a loft never moves" {
  expect broken_rule(club(), "ann", state => state.lofts.put("ann", loft_at("Ann's", 1)))
    == "a loft never moves"
}

test "a member can change only their own birds" {
  expect broken_rule(club(), "ann", state => state.birds.remove(("ann", "blue"))) == ""
  expect broken_rule(club(), each("bo", ""), state => state.birds.remove(("ann", "blue")))
    == "a member can change only their own birds"
}

test "a removed member's rows are deleted, and nobody else's are" {
  var state = club(), tx = saved_state.fake_tx("ann", Moment.epoch())
  state.lofts.insert("bo", loft_at("Bo's", 0))
  state.birds.insert(("bo", "red"), Bird("Red", :stayer, :bold))
  state.remove_member(edit tx, "ann")
  expect state.lofts.all().keys() == ["bo"]
  expect state.birds.all().keys() == [("bo", "red")]
}
