test "a race that's due looks the same whether it was withdrawn from or never entered" {
  race = Release { kind: :race, site: :mons, at: Moment.epoch() }
  var withdrawn_from = State {}
  withdrawn_from.releases.insert("race", race)
  expect report(withdrawn_from, "bo", "race", race, race.at)
    == report(State {}, "bo", "race", race, race.at)
}
