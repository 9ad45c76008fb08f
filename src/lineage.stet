// Notices when a loop of links narrows the very limit that it started from.
//
// A limit on a counter is also a limit in time, which can only get looser as it's carried. So if
// one comes back tighter than it left, some counter on the way wasn't steady.
part proofs/lineage

import ./atlas { Pair }
import ./chain { Spans }
import ./counters { Counter, World, later_positions_take_longer, relation_orders_times }
import ./fit { Span, is_at_least }
import ./slopes { is_at_most, order_is_transitive }

// The counter that each limit was first carried from. A limit that isn't listed is its own start.
type Starts = Map<Counter, Counter>

pub type Lineage { of_first: Starts = Map(), of_last: Starts = Map() }

// Whether no limit is tighter, in true time, than the one that it started from.
pub spec fn Lineage.is_true_of(self, world: World, spans: Spans) -> Bool {
  only_loosen(world, :first, @of_first, spans) and only_loosen(world, :last, @of_last, spans)
}

pub fn Lineage.new() -> Lineage {
  claim every world: World {
    every spans: Spans { result.is_true_of(world, spans) }
  }

  Lineage {}
}

// Notes that a fit has narrowed its target's span from `before`. Returns whether that closed a
// loop.
pub fn Lineage.closes_loop(edit self, pair: Pair, before: Span?, spans: Spans) -> Bool {
  // Steady counters never close one.
  claim every world: World {
    every wide: Spans {
      if (old self).is_true_of(world, wide)
          and wide.get(pair.to) == before
          and is_true_step(world, pair, wide, spans) {
        not result and @is_true_of(world, spans)
      }
    }
  } by {
    step_only_loosens(world, :first, (old self).of_first, @of_first, pair, wide, spans)
    step_only_loosens(world, :last, (old self).of_last, @of_last, pair, wide, spans)
  }

  after = spans[pair.to]
  (before?.first != after.first and pass_on(edit @of_first, pair))
    or (before?.last != after.last and pass_on(edit @of_last, pair))
}

fn pass_on(edit starts: Starts, pair: Pair) -> Bool {
  start = starts.get(pair.from) else pair.from
  starts[pair.to] = start
  start == pair.to
}

// Whether only the pair's target has narrowed, and each limit that moved is one the true line
// obeys.
pub spec fn is_true_step(world: World, pair: Pair, wide: Spans, narrow: Spans) -> Bool {
  line = world.relation(pair.from, pair.to)
  pair.from != pair.to
    and (every counter: Counter {
      counter == pair.to or narrow.get(counter) == wide.get(counter)
    })
    and wide.get(pair.from) is some(source)
    and narrow.get(pair.to) is some(after)
    and (if wide.get(pair.to) is some(before) { after.is_within(before) })
    and (wide.get(pair.to)?.first == after.first or is_at_least(line, source.first, after.first))
    and (wide.get(pair.to)?.last == after.last or line.is_at_most(source.last + 1, after.last + 1))
}
