// Proves that what a member is shown doesn't depend on how a flight will end. Nothing calls this.
//
// It covers the functions that make the replies. That the routes send nothing else, and pass these
// the real time, is tested in secrets.tests.
import /src/bird { Bird }
import /src/outlook
import /src/plan { Plan }
import /src/release { Entry, Release }
import /src/sheet { have_same_past }
import /src/state { State }
import /src/track { Fix }
import ./birds
import ./reports { Report, Summary }
import ./stages { AsOf }
import ./standings
import ./tracks

pub data Ending { track: List<Fix>, away_for: Duration, rest: Duration }

// While a bird is away, it looks the same however its flight ends. Its status is the same too, and
// that's all that a refusal to book or retire it goes by.
pub fn bird_hides_ending(id: Str, bird: Bird, a: Ending, b: Ending, now: Moment) -> Bool
    fails nothing {
  claim result

  booking = bird.booking else return true
  if min(a.away_for, b.away_for) < 0s or min(a.rest, b.rest) < 0s { return true }
  if now >= booking.at + a.away_for or now >= booking.at + b.away_for { return true }

  var one = copy bird, other = copy bird
  one.record_flight(a.track, a.away_for, a.rest)
  other.record_flight(b.track, b.away_for, b.rest)
  birds.view(id, one, now) == birds.view(id, other, now)
    and one.status(now) is :away
    and other.status(now) is :away
}

// While a bird is away, each plan says the same of it, whenever it will be home and rested.
pub proof fn outlook_hides_ending(
  bird_id: Str,
  bird: Bird,
  plan_id: Str,
  plan: Plan,
  waiting: [(Text, Plan)],
  now: Moment,
) {
  require bird.booking is none and now < bird.home_at
  claim outlook.of_bird(bird_id, bird, plan_id, plan, waiting, now) is :unsure
}

// A release's report, and what it adds to the league, are the same whatever becomes of the birds
// that are out. A stage may read plans from the disk, so this can't be a `proof fn`.
pub fn report_hides_endings(
  state: State,
  viewer: Str,
  id: Str,
  a: Release,
  b: Release,
  as_of: AsOf,
) -> Bool {
  proved require differ_only_in_future(a, b, as_of.now)
  claim result

  proof {
    if a.outcome is some(one) and b.outcome is some(other) {
      sheet.hides_endings(one.flights, other.flights, (as_of.now - a.at).ms())
    }
  }

  // A race with no birds has no ending to hide. Its stage goes by the plans on disk, which a proof
  // can't follow, so all but that is compared.
  is_empty = a.outcome?.flights.is_empty() == true
  (summary, other_summary) =
    (reports.summary(state, id, a, as_of), reports.summary(state, id, b, as_of))
  (report, other_report) =
    (reports.report(state, viewer, id, a, as_of), reports.report(state, viewer, id, b, as_of))

  (is_empty or (summary.stage == other_summary.stage and report.stage == other_report.stage))
    and Summary { ..summary, stage: other_summary.stage } == other_summary
    and Report { ..report, stage: other_report.stage } == other_report
    and standings.final_sheet(a, as_of.now) == standings.final_sheet(b, as_of.now)
}

spec fn differ_only_in_future(a: Release, b: Release, now: Moment) -> Bool {
  a.site == b.site
    and a.at == b.at
    and a.outcome is some(one)
    and b.outcome is some(other)
    and one.wind == other.wind
    and have_same_past(one.flights, other.flights, (now - a.at).ms())
}

// A track looks the same wherever its bird is yet to go, and whatever becomes of those that are
// out.
pub proof fn track_hides_ending(
  viewer: Str,
  a: Release,
  b: Release,
  entry: Entry,
  one: [Fix],
  other: [Fix],
  now: Moment,
) {
  require differ_only_in_future(a, b, now)
  require one.filter(fix => fix.ms <= (now - a.at).ms())
    == other.filter(fix => fix.ms <= (now - a.at).ms())
  claim if a.outcome is some(x)
      and b.outcome is some(y)
      and tracks.so_far(viewer, x.flights, entry, one, a.at, now) returns shown
      and tracks.so_far(viewer, y.flights, entry, other, b.at, now) returns other_shown {
    shown == other_shown
  }
}
