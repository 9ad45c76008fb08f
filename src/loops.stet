// Catches the loops of links that disagree by too little for `locate` to notice.
//
// A span is rounded outward at each link, so a long loop can hide many samples. This looks for a
// position in each span, in tiny parts of a sample, that all of the links agree with. Each begins
// at its span's start, and moves on only as far as a link forces it to. A loop that disagrees
// across a whole span keeps pushing until a position runs off the end.
part proofs/loops

import ./agenda { Agenda, Visit }
import ./atlas { Atlas, Pair }
import ./ceilings { Fine, parts }
import ./chain { Contradiction, Spans, are_true }
import ./counters { Counter, Instant, World }
import ./fit { Fit, Span, is_at_least }
import ./slopes { Ratio, is_at_most }

pub type Positions = Map<Counter, Fine>

// The counter whose link last moved each position.
type Causes = Map<Counter, Counter>

fn start(span: Span) -> Fine { i128(span.first) * parts }
fn end(span: Span) -> Fine { i128(span.last + 1) * parts }

spec fn are_inside(positions: Positions, spans: Spans) -> Bool {
  every counter, position in positions {
    spans.get(counter) is some(span) and start(span) <= position < end(span)
  }
}

// Whether the fit's target has a position too, which the fit doesn't force to be even one part
// later.
spec fn agrees(pair: Pair, fit: Fit, positions: Positions, spans: Spans) -> Bool {
  if positions.get(pair.from) is some(x) and spans.has(pair.to) and not fit.is_contradicted() {
    positions.get(pair.to) is some(y) and if fit.earliest(x) is some(forced) { forced <= y }
  }
}

// Whether there's a position in the origin's span, and in every span that's linked to it, and no
// link disagrees with them.
pub spec fn all_agree(positions: Positions, atlas: Atlas, spans: Spans, origin: Counter) -> Bool {
  positions.has(origin)
    and are_inside(positions, spans)
    and every pair, fit in atlas.fits { agrees(pair, fit, positions, spans) }
}

// Fails with a Contradiction if there are no such positions.
pub fn check_loops(atlas: Atlas, spans: Spans, origin: Counter) -> Positions {
  require spans.has(origin)
  claim if succeeds { all_agree(result, atlas, spans, origin) }

  // Steady counters always have some.
  claim every world: World {
    every instant: Instant {
      if atlas.is_true_of(world) and are_true(spans, world, instant) { succeeds }
    }
  }

  proof span_is_partly_reached(atlas, spans, origin)
  pairs_from = atlas.pairs_from()
  var positions = Map.of_pairs([(origin, start(spans[origin]))]), causes = Causes()
  var agenda = Agenda.new(origin), left = spans.size
  while agenda.next() is some(visit) {
    invariant positions.has(origin) and are_inside(positions, spans)
    invariant are_reached(positions, atlas, spans)
    invariant every pair, fit in atlas.fits {
      agenda.waiting.has(pair.from) or agrees(pair, fit, positions, spans)
    }

    pairs = pairs_from.get(visit.counter) else continue
    for at, pair in pairs {
      invariant positions.has(origin) and are_inside(positions, spans)
      invariant are_reached(positions, atlas, spans)
      invariant every other, its_fit in atlas.fits {
        pairs[at..].has(other)
          or agenda.waiting.has(other.from)
          or agrees(other, its_fit, positions, spans)
      }

      span = spans.get(pair.to) else continue
      fit = atlas.fits[pair]
      source = positions[pair.from]
      proof advance_is_true(atlas, spans, pair, source)
      moved = advance(fit, source, span) else {
        proof span_is_partly_reached(atlas, spans, pair.to)
        route = loop_behind(causes, pair.from) else fail Contradiction.routes(pair.to)
        fail Contradiction.circuit(route[0])
      }

      if positions.get(pair.to) is some(known) and known >= moved { continue }
      positions[pair.to] = moved
      causes[pair.to] = pair.from
      agenda.add(visit.onward(fit, pair.to, span))
    }

    // A loop may gain just one part each time around, so now and then it's taken ahead in one go.
    left -= 1
    if left > 0 { continue }
    left = spans.size
    if loop_behind(causes, visit.counter) is some(route) {
      positions[route[0]] = skip_ahead(atlas, spans, route, positions[route[0]])
      agenda.add(Visit.new(route[0]))
    }
  }

  positions
}

// The earliest position in `span` that the fit allows. It's none if all of them are too early.
fn advance(fit: Fit, position: Fine, span: Span) -> Fine? {
  forced = fit.earliest(position) else return start(span)
  if forced < end(span) { Fine(max(forced, start(span))) } else { none }
}

// The loop of links that led to this counter's position, in order, if there was one.
fn loop_behind(causes: Causes, counter: Counter) -> List<Counter>? {
  var trail = Set<Counter>(), at = counter
  while trail.add(at) { at = try causes.get(at) }
  behind = trail.keys()
  behind[(try behind.find(at))..].reversed()
}

// How far a loop would push a position on its first counter, if it were taken around again and
// again. The positions that it pushes on have no gaps between them, so this searches by halves.
fn skip_ahead(atlas: Atlas, spans: Spans, route: [Counter], position: Fine) -> Fine {
  require not route.is_empty() and spans.has(route[0])
  claim result >= position and (result == position or result < end(spans[route[0]]))
  claim if is_reached(route[0], position, atlas, spans) {
    is_reached(route[0], result, atlas, spans)
  }

  var low = position, high = end(spans[route[0]]), trial = position
  while low < high {
    invariant position <= low <= trial and (low == position or low < end(spans[route[0]]))

    if go_around(atlas, spans, route, trial) is some(back) and back > trial {
      proof gain_is_reached(atlas, spans, route[0], trial, back)
      low = back
    } else {
      high = trial
    }

    trial = low + max(high - low, 0) / 2
  }

  low
}

// Where a position on the loop's first counter comes back to, unless it runs off a span on the way.
fn go_around(atlas: Atlas, spans: Spans, route: [Counter], position: Fine) -> Fine? {
  require not route.is_empty()
  claim if result is some(back) {
    back < end(spans[route[0]]) and follows(route[0], back, route[0], position, atlas, spans)
  }

  var from = route[0], moved = position
  for to in route[1..] + [route[0]] {
    invariant follows(from, moved, route[0], position, atlas, spans)

    pair = Pair { from, to }
    further = try advance(atlas.fits[pair], moved, spans[to])
    proof advance_is_true(atlas, spans, pair, moved)
    proof following_is_transitive(atlas, spans, route[0], position, from, moved, to, further)
    moved = further
    from = to
  }

  moved
}
