import ./release { Entry, Flight }
import ./sheet

// Each bird is its loft and its speed, which is 0 for a stray.
fn race(birds: [(Str, Int)]) -> List<Line> {
  flights = birds.map(((loft, speed)) => Flight {
    entry: Entry {
      owner: loft,
      loft_name: loft,
      bird_id: "",
      bird_name: "",
      meters: max(speed, 1),
    },
    ms: 1,
    is_clocked: speed > 0,
  })

  sheet.lines_at(flights, 1)
}

fn points(sheets: [List<Line>]) -> Text {
  standings(sheets).map(row => "{row.place} {row.loft} {row.points}").join(", ")
}

test "only a loft's best bird scores, and a stray scores nothing" {
  expect points([race([("bo", 5), ("ann", 3), ("ann", 9), ("ann", 8), ("cy", 0)])])
    == "1 ann 3, 2 bo 2, 3 cy 0"
}

test "lofts whose best birds tie don't beat each other" {
  expect points([race([("bo", 5), ("ann", 5), ("cy", 4)])]) == "1 ann 2, 1 bo 2, 3 cy 1"
}

test "a season adds up its races" {
  expect standings([race([("ann", 2), ("bo", 1)]), race([]), race([("bo", 2), ("cy", 1)])]) == [
    Standing { place: 1, loft: "bo", points: 3, races: 2, wins: 1 },
    Standing { place: 2, loft: "ann", points: 2, races: 1, wins: 1 },
    Standing { place: 3, loft: "cy", points: 1, races: 1, wins: 0 },
  ]
}

type Member = ann | bo | cy | di
type Speed = Int where 0 <= it <= 4

// The speed of a loft's best bird, or none if it had no bird in the race.
fn best_speed(birds: [(Member, Speed)], loft: Member) -> Speed? {
  birds.filter(it => it.0 == loft).map(it => it.1).max()
}

// README.md's rule, worked out from speeds and not from places.
fn points_by_speed(birds: [(Member, Speed)], loft: Member) -> Int {
  own = best_speed(birds, loft) else return 0
  if own == 0 { return 0 }
  1 + Member.all.count(rival => best_speed(birds, rival) is some(speed) and speed < own)
}

test "the table agrees with the lofts' best speeds" (races: List<List<(Member, Speed)>>) {
  rows = standings(races.map(birds => race(birds.map(((loft, speed)) => (loft.name, Int(speed))))))
  raced = Member.all.filter(loft => races.any(birds => best_speed(birds, loft) is not none))
  totals = raced.map(loft => races.sum(birds => points_by_speed(birds, loft)))
  expect rows.size == raced.size and rows.map(row => row.place).is_sorted()

  for i, loft in raced {
    expect rows.has(Standing {
      place: 1 + totals.count(total => total > totals[i]),
      loft: loft.name,
      points: totals[i],
      races: races.count(birds => best_speed(birds, loft) is not none),
      wins: races.count(birds => {
        best_speed(birds, loft) is some(own) and own > 0 and birds.all(it => it.1 <= own)
      }),
    })
  }
}
