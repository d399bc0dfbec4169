// A release's result sheet as it stands some time after the release. Routes show outcomes only
// through this, so that they can't give away what hasn't happened yet.
import ./ranking { Clocking }
import ./release { Entry, Flight }
import ./track { Fix }

pub type Mark = out | strayed | clocked(clocking: Clocking, place: Int)
pub data Line { entry: Entry, mark: Mark }

// The clocked birds come first, by place. The rest keep the order of their entries.
pub fn lines_at(flights: [Flight], elapsed_ms: Int) -> List<Line> {
  claim is_permutation(result, unsorted_lines(flights, elapsed_ms))
  claim every i in 1..result.size {
    if result[i].mark is :clocked(_, later) {
      result[i - 1].mark is :clocked(_, place) and place <= later
    }
  }

  var lines = unsorted_lines(flights, elapsed_ms)
  lines.sort_by(line => if line.mark is :clocked(_, place) { (0, place) } else { (1, 0) })
  lines
}

fn unsorted_lines(flights: [Flight], elapsed_ms: Int) -> List<Line> {
  claim result.size == flights.size
  claim every i, flight in flights {
    result[i].entry == flight.entry and match result[i].mark {
      :out => elapsed_ms < flight.ms
      :strayed => flight.ms <= elapsed_ms and not flight.is_clocked
      :clocked(clocking, place) => flight.ms <= elapsed_ms
        and flight.is_clocked
        and clocking.meters == flight.entry.meters
        and clocking.ms == flight.ms
        and place
          == 1 + flights.count(other => {
            other.is_clocked
              and other.ms <= elapsed_ms
              and other.entry.meters * flight.ms > flight.entry.meters * other.ms
          })
    }
  }

  field = clocked_by(flights, elapsed_ms)
  flights.map(flight => Line { entry: flight.entry, mark: mark_of(flight, field, elapsed_ms) })
}

fn mark_of(flight: Flight, field: [Clocking], elapsed_ms: Int) -> Mark {
  if elapsed_ms < flight.ms { return :out }
  if not flight.is_clocked { return :strayed }
  clocking = clocking_of(flight)
  :clocked(clocking, clocking.place_in(field))
}

fn clocking_of(flight: Flight) -> Clocking {
  Clocking { meters: flight.entry.meters, ms: flight.ms }
}

fn clocked_by(flights: [Flight], elapsed_ms: Int) -> List<Clocking> {
  flights.filter(flight => flight.is_clocked and flight.ms <= elapsed_ms).map(clocking_of)
}

// Until then, a bird from a farther loft may still take a place from one that's home.
pub fn is_final(flights: [Flight], elapsed_ms: Int) -> Bool {
  claim result == every flight in flights { flight.ms <= elapsed_ms }

  flights.all(flight => flight.ms <= elapsed_ms)
}

// Whether these are the same birds, and each has either ended its flight in the same way in both,
// or is still out in both.
pub spec fn have_same_past(a: [Flight], b: [Flight], elapsed_ms: Int) -> Bool {
  a.size == b.size and every i, flight in a {
    flight == b[i]
      or (flight.entry == b[i].entry and elapsed_ms < flight.ms and elapsed_ms < b[i].ms)
  }
}

pub proof fn hides_endings(a: [Flight], b: [Flight], elapsed_ms: Int) {
  require have_same_past(a, b, elapsed_ms)
  claim lines_at(a, elapsed_ms) == lines_at(b, elapsed_ms)
  claim is_final(a, elapsed_ms) == is_final(b, elapsed_ms)
}

pub fn track_at(track: [Fix], elapsed_ms: Int) -> List<Fix> {
  claim every fix in result { fix.ms <= elapsed_ms }

  track.filter(fix => fix.ms <= elapsed_ms)
}
