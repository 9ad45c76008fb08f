part of lineage

spec type End = first | last

spec fn edge(span: Span, end: End) -> Int {
  if end is :first { span.first } else { span.last + 1 }
}

// Whether one counter's limit is at least as tight as another's, in true time.
spec fn is_as_tight(world: World, end: End, a: Counter, at: Int, b: Counter, other: Int) -> Bool {
  if end is :first {
    is_at_most(world.time_at(b, other), world.time_at(a, at))
  } else {
    is_at_most(world.time_at(a, at), world.time_at(b, other))
  }
}

spec fn is_no_tighter(
  world: World,
  end: End,
  spans: Spans,
  counter: Counter,
  start: Counter,
) -> Bool {
  spans.get(start) is some(source)
    and spans.get(counter) is some(span)
    and is_as_tight(world, end, start, edge(source, end), counter, edge(span, end))
}

spec fn only_loosen(world: World, end: End, starts: Starts, spans: Spans) -> Bool {
  every counter, start in starts { is_no_tighter(world, end, spans, counter, start) }
}

proof fn tightness_is_transitive(
  world: World,
  end: End,
  a: Counter,
  x: Int,
  b: Counter,
  y: Int,
  c: Counter,
  z: Int,
) {
  claim if is_as_tight(world, end, a, x, b, y) and is_as_tight(world, end, b, y, c, z) {
    is_as_tight(world, end, a, x, c, z)
  }
}

proof fn step_only_loosens(
  world: World,
  end: End,
  earlier: Starts,
  later: Starts,
  pair: Pair,
  wide: Spans,
  narrow: Spans,
) {
  spec holds = only_loosen(world, end, earlier, wide) and is_true_step(world, pair, wide, narrow)
  spec start = earlier.get(pair.from) else pair.from
  spec has_moved = narrow.get(pair.to) is some(after)
    and if wide.get(pair.to) is some(before) { edge(before, end) != edge(after, end) }
  spec is_noted = every counter: Counter {
    later.get(counter)
      == if has_moved and counter == pair.to { start } else { earlier.get(counter) }
  }

  claim if holds and has_moved { start != pair.to }
  claim if holds and is_noted { only_loosen(world, end, later, narrow) }

  if holds {
    spec (source, after) = (edge(wide[pair.from], end), edge(narrow[pair.to], end))
    spec origin = edge(wide[start], end)
    spec before = edge(wide.get(pair.to) else narrow[pair.to], end)
    later_positions_take_longer(world, pair.to, before, after)
    later_positions_take_longer(world, pair.to, after, before)
    relation_orders_times(world, pair.from, pair.to, source, after)
    tightness_is_transitive(world, end, start, origin, pair.from, source, pair.to, after)

    prove every counter, first in later {
      if is_noted { is_no_tighter(world, end, narrow, counter, first) }
    } by {
      if narrow.get(counter) is some(span) {
        tightness_is_transitive(
          world,
          end,
          pair.to,
          after,
          pair.to,
          before,
          counter,
          edge(span, end),
        )
      }
    }
  }
}
