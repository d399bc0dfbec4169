fn next_after(text: Str) -> Text {
  fixture = next_fixture(time.parse(text) else panic("it's a time"))
  "{fixture.site.name} {fixture.at}"
}

test "the next race changes at the moment of release" {
  expect next_after("2027-01-10T07:59:59.999Z") == "momignies 2027-01-10T08:00:00.000Z"
  expect next_after("2027-01-10T08:00:00Z") == "noyon 2027-01-17T08:00:00.000Z"
}

test "a release is at 09:00 in Belgium on the day that summer time begins" {
  expect next_after("2027-03-22T00:00:00Z") == "melun 2027-03-28T07:00:00.000Z"
}

test "after the last race, the next is in December" {
  expect next_after(each("2027-03-28T07:00:00Z", "2027-07-31T12:00:00Z", "2027-11-30T12:00:00Z"))
    == "quievrain 2027-12-05T08:00:00.000Z"
}

test "a season has every Sunday of four months" {
  days = fixtures_of(2026).map(fixture => "{fixture.day}")
  expect days.size == 17 and days[0] == "2026-12-06" and days[16] == "2027-03-28"
}

test "any season has 17 or 18 races" (season: Season) { expect fixtures_of(season).size is 17..=18 }

// A day comes straight from a request's path.
test "any day can be looked up" (day: Date) {
  if fixture_on(day) is some(fixture) { expect time.date(fixture.at) == day }
}
