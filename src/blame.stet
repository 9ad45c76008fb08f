// Finds a few messages that can't all be true, among the many between a contradicted pair of runs.
import ./atlas { Pair, fit_between, is_left_by }
import ./ceilings { Line }
import ./counters { Trip }

// Returns trips that still contradict each other, but wouldn't if any one were left out.
//
// A line is set by two numbers, so three trips are always enough (Helly's theorem). That means one
// of any four parts of the trips isn't needed, and so they can be dropped a quarter at a time.
pub fn blame(pair: Pair, take trips: List<Trip>) -> List<Trip> {
  claim every trip in result { (old trips).has(trip) }
  claim if contradict(pair, old trips) { contradict(pair, result) }

  while without_a_part(pair, trips) is some(fewer) { trips = fewer }
  trips
}

spec fn contradict(pair: Pair, trips: [Trip]) -> Bool {
  not any line: Line { is_left_by(trips, pair, line) }
}

fn without_a_part(pair: Pair, trips: [Trip]) -> List<Trip>? {
  claim if result is some(rest) {
    contradict(pair, rest) and every trip in rest { trips.has(trip) }
  }

  parts = min(trips.size, 4)
  for index in 0..parts {
    rest = trips[..trips.size * index / parts] + trips[trips.size * (index + 1) / parts..]
    if fit_between(pair, rest).is_contradicted() { return rest }
  }

  none
}
