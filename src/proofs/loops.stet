part of loops

// When a counter reaches a position that's in parts of a sample, in the same parts of a tick.
spec fn fine_time(world: World, counter: Counter, position: Int) -> Ratio {
  opaque
  line = world.motion(counter).line
  Ratio { rise: line.slope.run * position - line.lift * parts, run: line.slope.rise }
}

spec fn has_reached(world: World, counter: Counter, position: Int, instant: Instant) -> Bool {
  is_at_most(fine_time(world, counter, position), Ratio { rise: instant.ticks * parts, run: 1 })
}

spec fn could_be(world: World, instant: Instant, atlas: Atlas, spans: Spans) -> Bool {
  atlas.is_true_of(world) and are_true(spans, world, instant)
}

// Whether any steady counter must have got this far, at the instant that the spans are about.
spec fn is_reached(counter: Counter, position: Int, atlas: Atlas, spans: Spans) -> Bool {
  opaque
  every world: World {
    every instant: Instant {
      if could_be(world, instant, atlas, spans) { has_reached(world, counter, position, instant) }
    }
  }
}

spec fn are_reached(positions: Positions, atlas: Atlas, spans: Spans) -> Bool {
  every counter, position in positions { is_reached(counter, position, atlas, spans) }
}

// Whether the search has begun, and has moved no position out of its span or past the truth.
spec fn Search.is_sound(self, atlas: Atlas, spans: Spans, origin: Counter) -> Bool {
  @positions.has(origin) and are_inside(@positions, spans) and are_reached(@positions, atlas, spans)
}

spec fn Search.agrees_or_waits(self, pair: Pair, fit: Fit, spans: Spans) -> Bool {
  @agenda.waiting.has(pair.from) or agrees(pair, fit, @positions, spans)
}

// Whether `to` must have reached `y` either by that instant, or by the time that `from` reaches
// `x`.
spec fn follows(to: Counter, y: Int, from: Counter, x: Int, atlas: Atlas, spans: Spans) -> Bool {
  opaque
  every world: World {
    every instant: Instant {
      if could_be(world, instant, atlas, spans) {
        has_reached(world, to, y, instant)
          or is_at_most(fine_time(world, to, y), fine_time(world, from, x))
      }
    }
  }
}

proof fn relation_orders_fine_times(world: World, from: Counter, to: Counter, x: Int, y: Int) {
  claim is_at_least(world.relation(from, to).finely(), x, y)
    == is_at_most(fine_time(world, to, y), fine_time(world, from, x))
}

proof fn span_holds_instant(world: World, instant: Instant, counter: Counter, span: Span) {
  require world.is_in(counter, span, instant)
  claim has_reached(world, counter, start(span), instant)
  claim not has_reached(world, counter, end(span), instant)
}

// A position that runs off a span has got to its end.
proof fn advance_is_true(atlas: Atlas, spans: Spans, pair: Pair, x: Fine) {
  require atlas.fits.has(pair), spans.has(pair.to)

  spec y = advance(atlas.fits[pair], x, spans[pair.to]) else end(spans[pair.to])
  claim follows(pair.to, y, pair.from, x, atlas, spans)
  claim if is_reached(pair.from, x, atlas, spans) { is_reached(pair.to, y, atlas, spans) }

  prove every world: World {
    every instant: Instant {
      if could_be(world, instant, atlas, spans) {
        has_reached(world, pair.to, y, instant)
          or is_at_most(fine_time(world, pair.to, y), fine_time(world, pair.from, x))
      }
    }
  } by {
    if could_be(world, instant, atlas, spans) {
      span_holds_instant(world, instant, pair.to, spans[pair.to])
      relation_orders_fine_times(world, pair.from, pair.to, x, y)
    }
  }

  reached_is_passed_on(atlas, spans, pair.from, x, pair.to, y)
}

// With steady counters, a loop can only move a position on to one that has been reached.
proof fn gain_is_reached(atlas: Atlas, spans: Spans, counter: Counter, x: Int, back: Int) {
  require back > x, follows(counter, back, counter, x, atlas, spans)
  claim is_reached(counter, back, atlas, spans)
}

proof fn reached_is_passed_on(
  atlas: Atlas,
  spans: Spans,
  from: Counter,
  x: Int,
  to: Counter,
  y: Int,
) {
  claim if is_reached(from, x, atlas, spans) and follows(to, y, from, x, atlas, spans) {
    is_reached(to, y, atlas, spans)
  }

  prove every world: World {
    every instant: Instant {
      if has_reached(world, from, x, instant)
          and is_at_most(fine_time(world, to, y), fine_time(world, from, x)) {
        has_reached(world, to, y, instant)
      }
    }
  }
}

proof fn following_is_transitive(
  atlas: Atlas,
  spans: Spans,
  a: Counter,
  x: Int,
  b: Counter,
  y: Int,
  c: Counter,
  z: Int,
) {
  claim if follows(b, y, a, x, atlas, spans) and follows(c, z, b, y, atlas, spans) {
    follows(c, z, a, x, atlas, spans)
  }

  prove every world: World {
    every time: Ratio {
      if is_at_most(fine_time(world, c, z), fine_time(world, b, y))
          and is_at_most(fine_time(world, b, y), time) {
        is_at_most(fine_time(world, c, z), time)
      }
    }
  }
}

// A steady counter has reached the start of its span, and not the end.
proof fn span_is_partly_reached(atlas: Atlas, spans: Spans, counter: Counter) {
  require spans.has(counter)
  claim is_reached(counter, start(spans[counter]), atlas, spans)
  claim every world: World {
    every instant: Instant {
      if could_be(world, instant, atlas, spans) {
        not is_reached(counter, end(spans[counter]), atlas, spans)
      }
    }
  }
}
