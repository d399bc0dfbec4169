// The club's race program: every Sunday from December through March.
import time { Date, TimeOfDay }
import tzdata
import zone { LocalTime }
import ./landmark { Landmark }

// A season is named for the year in which it begins.
pub type Season = Int where 1970 <= it <= 9998

pub data Fixture { day: Date, site: Landmark, at: Moment }

// The id of its release, which is its date.
pub fn Fixture.id(self) -> Text { "{@day}" }

const release_time = TimeOfDay { hour: 9, minute: 0, second: 0, ms: 0 }
const belgium = tzdata.load("Europe/Brussels") else panic("it's in the database")

// The site for each Sunday of a month. The first four get longer, from 89 km to 306 km.
const sites: List<Landmark> = [:quievrain, :momignies, :noyon, :melun, :saint_quentin]

pub fn fixture_on(day: Date) -> Fixture? {
  if day.weekday() != 7 or day.month is 4..=11 { return none }

  :unique(at) = belgium.to_moment(LocalTime { date: day, time: release_time })
    else panic("Belgium changes its clocks at night")
  Fixture { day, site: sites[(day.day - 1) / 7], at }
}

pub fn fixtures_of(season: Season) -> List<Fixture> {
  opening = Date { year: season, month: 12, day: 1 }
  opening.through(Date { year: season + 1, month: 3, day: 31 }).filter_map(fixture_on)
}

// From August on, it's the winter to come.
pub fn season_at(now: Moment) -> Season {
  today = time.date(now)
  if today.month >= 8 { today.year } else { today.year - 1 }
}

// The only race that's open for entries.
pub fn next_fixture(now: Moment) -> Fixture {
  season = season_at(now)
  (fixtures_of(season) + fixtures_of(season + 1)).first_where(fixture => now < fixture.at)
    else panic("next season is still to come")
}
