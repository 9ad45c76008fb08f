// Catches the loops of links that disagree by too little for `locate` to notice.
//
// A span is rounded outward at each link, so a long loop can hide many samples. This looks for a
// position in each span, in tiny parts of a sample, that all of the links agree with. Each begins
// at its span's start, and moves on only as far as a link forces it to. A loop that disagrees
// across a whole span keeps pushing until a position runs off the end.
part proofs/loops

import ./agenda { Agenda, Visit }
import ./atlas { Atlas, Pair }
import ./ceilings { Fine, parts }
import ./chain { Contradiction, Spans, are_true }
import ./counters { Counter, Instant, World }
import ./fit { Fit, Span, is_at_least }
import ./slopes { Ratio, is_at_most }

pub type Positions = Map<Counter, Fine>

fn start(span: Span) -> Fine { i128(span.first) * parts }
fn end(span: Span) -> Fine { i128(span.last + 1) * parts }

spec fn are_inside(positions: Positions, spans: Spans) -> Bool {
  every counter, position in positions {
    spans.get(counter) is some(span) and start(span) <= position < end(span)
  }
}

// Whether the fit's target has a position too, which the fit doesn't force to be even one part
// later.
spec fn agrees(pair: Pair, fit: Fit, positions: Positions, spans: Spans) -> Bool {
  if positions.get(pair.from) is some(x) and spans.has(pair.to) and not fit.is_contradicted() {
    positions.get(pair.to) is some(y) and if fit.earliest(x) is some(forced) { forced <= y }
  }
}

// Whether there's a position in the origin's span, and in every span that's linked to it, and no
// link disagrees with them.
pub spec fn all_agree(positions: Positions, atlas: Atlas, spans: Spans, origin: Counter) -> Bool {
  positions.has(origin)
    and are_inside(positions, spans)
    and every pair, fit in atlas.fits { agrees(pair, fit, positions, spans) }
}

// Fails with a Contradiction if there are no such positions.
pub fn check_loops(atlas: Atlas, spans: Spans, origin: Counter) -> Positions {
  require spans.has(origin)
  claim if succeeds { all_agree(result, atlas, spans, origin) }

  // Steady counters always have some.
  claim every world: World {
    every instant: Instant {
      if atlas.is_true_of(world) and are_true(spans, world, instant) { succeeds }
    }
  }

  proof span_is_partly_reached(atlas, spans, origin)
  pairs_from = atlas.pairs_from()
  var search = Search.new(origin, start(spans[origin]))
  while search.agenda.next() is some(visit) {
    invariant search.is_sound(atlas, spans, origin)
    invariant every pair, fit in atlas.fits { search.agrees_or_waits(pair, fit, spans) }

    pairs = pairs_from.get(visit.counter) else continue
    for at, pair in pairs {
      invariant search.is_sound(atlas, spans, origin)
      invariant every other, fit in atlas.fits {
        pairs[at..].has(other) or search.agrees_or_waits(other, fit, spans)
      }

      proof if spans.has(pair.to) and search.positions.get(pair.from) is some(source) {
        advance_is_true(atlas, spans, pair, source)
      }

      if not search.push(atlas, spans, visit, pair) {
        proof span_is_partly_reached(atlas, spans, pair.to)
        fail search.blame(pair)
      }
    }

    search.finish_visit(atlas, spans, visit.counter)
  }

  search.positions
}

type Search {
  positions: Positions,
  agenda: Agenda,                         // the counters that have yet to push their neighbors
  causes: Map<Counter, Counter> = Map(),  // the counter whose link last moved each position
  visits: Int = 0,                        // since it last looked for a loop
}

fn Search.new(origin: Counter, position: Fine) -> Search {
  Search { positions: Map.of_pairs([(origin, position)]), agenda: Agenda.new(origin) }
}

// Moves the pair's target on as far as its source forces it to. Returns false if that's off the end
// of its span.
fn Search.push(edit self, atlas: Atlas, spans: Spans, visit: Visit, pair: Pair) -> Bool {
  span = spans.get(pair.to) else return true
  fit = atlas.fits[pair]
  moved = advance(fit, @positions[pair.from], span) else return false
  if @positions.get(pair.to) is some(known) and known >= moved { return true }

  @positions[pair.to] = moved
  @causes[pair.to] = pair.from
  @agenda.add(visit.onward(fit, pair.to, span))
  true
}

// Says why this pair pushed a position off the end of its span.
fn Search.blame(self, pair: Pair) -> Contradiction {
  if @loop_behind(pair.from) is some(route) { :circuit(route[0]) } else { :routes(pair.to) }
}

// A loop may gain just one part each time around, so now and then the one behind the counter that
// was just visited is taken ahead in one go.
fn Search.finish_visit(edit self, atlas: Atlas, spans: Spans, counter: Counter) {
  @visits += 1
  if @visits < spans.size { return }

  @visits = 0
  route = @loop_behind(counter) else return
  @positions[route[0]] = skip_ahead(atlas, spans, route, @positions[route[0]])
  @agenda.add(Visit.new(route[0]))
}

// The loop of links that led to this counter's position, in order, if there was one.
fn Search.loop_behind(self, counter: Counter) -> List<Counter>? {
  var trail = Set<Counter>(), at = counter
  while trail.add(at) { at = try @causes.get(at) }
  behind = trail.keys()
  behind[(try behind.find(at))..].reversed()
}

// The earliest position in `span` that the fit allows. It's none if all of them are too early.
fn advance(fit: Fit, position: Fine, span: Span) -> Fine? {
  forced = fit.earliest(position) else return start(span)
  if forced < end(span) { Fine(max(forced, start(span))) } else { none }
}

// How far a loop would push a position on its first counter, if it were taken around again and
// again. The positions that it pushes on have no gaps between them, so this searches by halves.
fn skip_ahead(atlas: Atlas, spans: Spans, route: [Counter], position: Fine) -> Fine {
  require not route.is_empty() and spans.has(route[0])
  claim result >= position and (result == position or result < end(spans[route[0]]))
  claim if is_reached(route[0], position, atlas, spans) {
    is_reached(route[0], result, atlas, spans)
  }

  var low = position, high = end(spans[route[0]]), trial = position
  while low < high {
    invariant position <= low <= trial and (low == position or low < end(spans[route[0]]))

    if go_around(atlas, spans, route, trial) is some(back) and back > trial {
      proof gain_is_reached(atlas, spans, route[0], trial, back)
      low = back
    } else {
      high = trial
    }

    trial = low + max(high - low, 0) / 2
  }

  low
}

// Where a position on the loop's first counter comes back to, unless it runs off a span on the way.
fn go_around(atlas: Atlas, spans: Spans, route: [Counter], position: Fine) -> Fine? {
  require not route.is_empty()
  claim if result is some(back) {
    back < end(spans[route[0]]) and follows(route[0], back, route[0], position, atlas, spans)
  }

  var from = route[0], moved = position
  for to in route[1..] + [route[0]] {
    invariant follows(from, moved, route[0], position, atlas, spans)

    pair = Pair { from, to }
    further = try advance(atlas.fits[pair], moved, spans[to])
    proof advance_is_true(atlas, spans, pair, moved)
    proof following_is_transitive(atlas, spans, route[0], position, from, moved, to, further)
    moved = further
    from = to
  }

  moved
}
