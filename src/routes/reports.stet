// What a member is shown of a release, whether it's a training flight or a race.
import json { Json }
import /src/landmark { Landmark }
import /src/liberation
import /src/ranking { MetersPerMinute }
import /src/release { Entry, Release }
import /src/sheet { Line }
import /src/state { State }
import /src/wind { Wind }
import ./stages { AsOf, Stage }

pub type LineStatus = booked | flying | home | strayed

pub data LineView {
  place: Int? = none,
  bird_id: Text,
  bird: Text,
  loft: Text,
  status: LineStatus,
  distance_m: Int,
  arrived_at: Moment? = none,
  time_ms: Int? = none,
  meters_per_minute: MetersPerMinute? = none,
}

pub data Report is Json {
  id: Text,
  site: Landmark,
  release_at: Moment,
  stage: Stage,
  wind: Wind?,
  birds: List<LineView>,
}

pub data Summary is Json { id: Text, site: Landmark, release_at: Moment, stage: Stage }

pub fn summary(state: State, id: Str, release: Release, as_of: AsOf) -> Summary {
  stage = stages.of_release(state, id, release, as_of)
  Summary { id, site: release.site, release_at: release.at, stage }
}

// Until the birds are released, a member sees only their own.
pub fn report(state: State, viewer: Str, id: Str, release: Release, as_of: AsOf) -> Report {
  claim if release.outcome is none {
    every line in result.birds {
      state.birds.row((viewer, line.bird_id)) is some(bird) and line.bird == bird.name
    }
  }

  // After that, it's the sheet, line for line.
  claim if release.outcome is some(outcome)
      and sheet.lines_at(outcome.flights, (as_of.now - release.at).ms()) returns lines {
    result.birds.size == lines.size
      and every i, line in lines { shows(result.birds[i], line, release.at) }
  }

  Summary { site, release_at, stage, .. } = summary(state, id, release, as_of)
  birds = if release.outcome is some(outcome) {
    sheet.lines_at(outcome.flights, (as_of.now - release_at).ms())
      .map(line => line_view(line, release_at))
  } else {
    own = liberation.own_entries(state, viewer, id, site)
    own.map(entry => entry_view(entry, if stage is :planned { :booked } else { :flying }))
  }

  // A race with no birds is only flown if someone withdrew, which its wind would give away.
  wind = if birds.is_empty() { none } else { release.outcome?.wind }
  Report { id, site, release_at, stage, wind, birds }
}

spec fn shows(view: LineView, line: Line, release_at: Moment) -> Bool {
  view.bird_id == line.entry.bird_id
    and view.bird == line.entry.bird_name
    and view.loft == line.entry.loft_name
    and view.distance_m == line.entry.meters
    and match line.mark {
      :out => view.status is :flying and view.place is none and view.time_ms is none
      :strayed => view.status is :strayed and view.place is none and view.time_ms is none
      :clocked(clocking, place) => view.status is :home
        and view.place == place
        and view.time_ms == clocking.ms
        and view.arrived_at == release_at + Duration.from_ms(clocking.ms)
        and view.meters_per_minute == clocking.speed()
    }
}

fn entry_view(entry: Entry, status: LineStatus) -> LineView {
  LineView {
    bird_id: entry.bird_id,
    bird: entry.bird_name,
    loft: entry.loft_name,
    status,
    distance_m: entry.meters,
  }
}

fn line_view(line: Line, release_at: Moment) -> LineView {
  match line.mark {
    :out => entry_view(line.entry, :flying)
    :strayed => entry_view(line.entry, :strayed)
    :clocked(clocking, place) => LineView {
      ..entry_view(line.entry, :home),
      place,
      arrived_at: release_at + Duration.from_ms(clocking.ms),
      time_ms: clocking.ms,
      meters_per_minute: clocking.speed(),
    }
  }
}
