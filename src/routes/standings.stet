// The season's league table.
import json { Json }
import server/http { Request, SignedIn }
import server/verbs { Verbs }
import /src/calendar { Season }
import /src/league { Standing }
import /src/release { Release }
import /src/sheet { Line }
import /src/state { database }
import ./inputs { SeasonQuery }

pub fn add_routes(edit router: http.Router<Text>) { router.read("GET /standings", show) }

data LeagueTable is Json { season: Season, standings: List<Standing> }

// A race counts once its last bird is home or has given up.
pub fn final_sheet(race: Release, now: Moment) -> List<Line>? {
  (flights, elapsed_ms) = ((try race.outcome).flights, (now - race.at).ms())
  if sheet.is_final(flights, elapsed_ms) { sheet.lines_at(flights, elapsed_ms) } else { none }
}

fn show(_: SignedIn<Text>, request: Request, query: SeasonQuery) -> LeagueTable {
  now = Clock.now()
  season = query.or_current(now)
  database.read(request, state => {
    sheets = calendar.fixtures_of(season)
      .filter_map(fixture => { final_sheet(try state.releases.get(fixture.id()), now) })

    LeagueTable { season, standings: league.standings(sheets) }
  })
}
