fn flown(name: Str, meters: Int, ms: Int, is_clocked: Bool = true) -> Flight {
  Flight {
    entry: Entry { owner: name, loft_name: name, bird_id: name, bird_name: name, meters },
    ms,
    is_clocked,
  }
}

fn summary(flights: [Flight], elapsed_ms: Int) -> Text {
  lines_at(flights, elapsed_ms)
    .map(line => match line.mark {
      :out => "{line.entry.bird_name} out"
      :strayed => "{line.entry.bird_name} strayed"
      :clocked(_, place) => "{place} {line.entry.bird_name}"
    })
    .join(", ")
}

test "a far loft's bird overtakes one that was clocked before it" {
  flights = [flown("lost", 70, 100, false), flown("near", 60, 50), flown("far", 100, 80)]
  expect summary(flights, 49) == "lost out, near out, far out"
  expect summary(flights, 50) == "1 near, lost out, far out"
  expect summary(flights, 80) == "1 far, 2 near, lost out"
  expect summary(flights, 100) == "1 far, 2 near, lost strayed"
  expect not is_final(flights, 99) and is_final(flights, 100)
}

type Small = Int where 1 <= it <= 6

test "a sheet is the same whatever becomes of the birds that are still out" (
  birds: List<(Small, Small, Bool, Small, Bool)>,
  elapsed_ms: Small,
) {
  var one = List<Flight>(), other = List<Flight>()
  for i, (meters, ms, is_clocked, other_delay, is_other_clocked) in birds {
    one.push(flown("{i}", meters, ms, is_clocked))
    other.push(
      if ms <= elapsed_ms {
        one[i]
      } else {
        flown("{i}", meters, elapsed_ms + other_delay, is_other_clocked)
      }
    )
  }

  expect lines_at(one, elapsed_ms) == lines_at(other, elapsed_ms)
}

// 60 is a multiple of every time here, so these speeds are whole numbers.
test "places agree with a plain division" (birds: List<(Small, Small)>) {
  speeds = birds.map(((meters, ms)) => meters * 60 / ms).sorted().reversed()
  for at, line in lines_at(birds.map(((meters, ms)) => flown("bird", meters, ms)), 6) {
    :clocked(clocking, place) = line.mark else panic("every bird is home")
    expect clocking.meters * 60 / clocking.ms == speeds[at]
    expect speeds.find(speeds[at]) == place - 1
  }
}
