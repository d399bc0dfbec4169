import server/saved_state

test "a race that's due looks the same whether it was withdrawn from or never entered" {
  race = Release { kind: :race, site: :mons, at: Moment.epoch() }
  var withdrawn_from = State {}
  withdrawn_from.releases.insert("race", race)
  as_of = stages.in_change(saved_state.fake_tx("bo", race.at + each(0s, 1m)))
  expect report(withdrawn_from, "bo", "race", race, as_of)
    == report(State {}, "bo", "race", race, as_of)
}
