// Notices when a loop of links narrows the very limit that it started from.
//
// A limit on a counter is also a limit in time, which can only get looser as it's carried. So if
// one comes back tighter than it left, some counter on the way wasn't steady.
import ./atlas { Pair }
import ./counters { Counter }
import ./fit { Span }

// The counter that each limit was first carried from. A limit that isn't listed is its own start.
type Starts = Map<Counter, Counter>

pub type Lineage { of_first: Starts = Map(), of_last: Starts = Map() }

pub fn Lineage.new() -> Lineage { Lineage {} }

// Notes that a fit has narrowed its target's span. Returns whether that closed a loop.
pub fn Lineage.closes_loop(edit self, pair: Pair, before: Span?, after: Span) -> Bool {
  (before?.first != after.first and pass_on(edit @of_first, pair))
    or (before?.last != after.last and pass_on(edit @of_last, pair))
}

fn pass_on(edit starts: Starts, pair: Pair) -> Bool {
  start = starts.get(pair.from) else pair.from
  starts[pair.to] = start
  start == pair.to
}
