// The league table, which adds up a season's races.
import json { Json }
import ./sheet { Line }

pub data Standing is Json { place: Int, loft: Text, points: Int, races: Int, wins: Int }

// A loft's showing in one race. `best_place` is none if none of its birds was clocked.
data Showing { loft_name: Text, best_place: Int? }

// In each race, a loft that clocks a bird gets a point, and another for each loft that its best
// bird beat. Lofts with equal points share a place. Pass the sheets of the races that are over.
pub fn standings(sheets: [List<Line>]) -> List<Standing> {
  var totals = Map<Text, Standing>()
  for lines in sheets {
    by_owner = showings(lines)
    for owner, showing in by_owner {
      edit total = totals.get_or_insert(owner, Standing {
        place: 0,
        loft: showing.loft_name,
        points: 0,
        races: 0,
        wins: 0,
      })

      total.races += 1
      place = showing.best_place else continue
      total.points += 1 + by_owner.count((_, rival) => rival.is_behind(place))
      if place == 1 { total.wins += 1 }
    }
  }

  rows = totals.values().sorted_by(row => (-row.points, row.loft[..]))
  rows.map(row => Standing { ..row, place: 1 + rows.count(other => other.points > row.points) })
}

// A sheet is in order of place, so a loft's first line is its best.
fn showings(lines: [Line]) -> Map<Text, Showing> {
  var by_owner = Map<Text, Showing>()
  for line in lines {
    if by_owner.has(line.entry.owner) { continue }
    best_place: Int? = if line.mark is :clocked(_, place) { place } else { none }
    by_owner[line.entry.owner] = Showing { loft_name: line.entry.loft_name, best_place }
  }

  by_owner
}

fn Showing.is_behind(self, place: Int) -> Bool {
  if @best_place is some(own) { own > place } else { true }
}
