// What a node passes on: the trips that were news, less those that others have since made needless.
//
// Trips are numbered as they're added, so that a neighbor can say how far it has got. It can skip
// one that was dropped, since it's sent the trips that took that one's place.
import ./atlas { Atlas, Pair, is_left_by, obeys }
import ./ceilings { Line }
import ./counters { Trip }
import ./fit { any_speed }

data Entry { number: Size, trip: Trip }

// The log is trimmed whenever it has grown this many times over, so each trip costs little.
const growth_between_trims = 3

pub type Logbook {
  pub readonly added: Size = 0,  // how many trips there have been, which is the next one's number
  entries: List<Entry> = [],
  size_after_trim: Size = 0,
}
  claim every at, entry in @entries {
    entry.number < @added and every before in 0..at { @entries[before].number < entry.number }
  }

pub spec fn Logbook.trips(self) -> [Trip] { @entries.map(entry => entry.trip) }

// Whether `trips` are just those in the log that have this number or a later one.
pub spec fn Logbook.ends_with(self, number: Int, trips: [Trip]) -> Bool {
  first = @entries.size - trips.size
  first >= 0
    and trips == @trips()[first..]
    and every at, entry in @entries { (at >= first) == (entry.number >= number) }
}

pub fn Logbook.new() -> Logbook {
  claim result.trips().is_empty()

  Logbook {}
}

pub fn Logbook.add(edit self, trip: Trip) {
  claim @trips() == (old self).trips() + [trip] and @added == (old self).added + 1

  // No neighbor has got past the new trip already, even if the one before it was dropped.
  claim @ends_with((old self).added, [trip])

  @entries.push(Entry { number: @added, trip })
  @added += 1
}

pub fn Logbook.since(self, number: Size) -> List<Trip> {
  claim @ends_with(number, result)

  first = (@entries.find_last_where(entry => entry.number < number) else -1) + 1
  @entries[first..].map(entry => entry.trip)
}

// Drops the needless trips, if it's time to. `hint` only says which trips are likely to be needed.
pub fn Logbook.trim(edit self, hint: Atlas) {
  claim @added == (old self).added
  claim every entry in @entries { (old self).entries.has(entry) }

  // What's left shows all that the whole log did.
  claim every pair: Pair {
    every line: Line {
      is_left_by(@trips(), pair, line) == is_left_by((old self).trips(), pair, line)
    }
  }

  if @entries.size <= growth_between_trims * @size_after_trim { return }

  // A trip is only dropped if it's no news to an atlas of trips that stay.
  var known = Atlas.new(), kept = List<Entry>()
  for entry in @entries {
    // It knows no more than the hinted trips show, and all of those stay.
    invariant every pair: Pair {
      every line: Line {
        if is_left_by_hinted(@entries, hint, pair, line) { known.allows(pair, line) }
      }
    }

    if hint.keeps(entry.trip) { _ = known.learn(entry.trip) }
  }

  for at, entry in @entries {
    invariant every done in @entries[..at] {
      if hint.keeps(done.trip) { kept.has(done) }
    }

    invariant every pair: Pair {
      every line: Line {
        if is_left_by_hinted(@entries, hint, pair, line) and are_obeyed(kept, pair, line) {
          known.allows(pair, line) and are_obeyed(@entries[..at], pair, line)
        }
      }
    }

    if hint.keeps(entry.trip) or known.learn(entry.trip) { kept.push(entry) }
  }

  @size_after_trim = kept.size
  @entries = kept
}

spec fn are_obeyed(entries: [Entry], pair: Pair, line: Line) -> Bool {
  every entry in entries { obeys(line, pair, entry.trip) }
}

spec fn is_left_by_hinted(entries: [Entry], hint: Atlas, pair: Pair, line: Line) -> Bool {
  any_speed.has(line.slope) and every entry in entries {
    if hint.keeps(entry.trip) { obeys(line, pair, entry.trip) }
  }
}
