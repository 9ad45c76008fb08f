// Carries a position from fit to fit, to reach counters that are several links away.
part proofs/chain

import ./agenda { Agenda }
import ./atlas { Atlas, Pair }
import ./counters { Counter, Instant, Reading, World, true_spans_overlap, truth_is_carried }
import ./fit { Fit, Span, knowing_more_never_widens }
import ./lineage { Lineage, is_true_step }

// The samples that each counter could have been at, at one instant. A counter that isn't listed
// could have been anywhere.
pub type Spans = Map<Counter, Span>

// Why a position has no answer. Steady counters never cause one. `locate` finds these in whole
// samples, and `check_loops` in loops.stet looks for the last two again, in parts of a sample.
pub type Contradiction =
  | exchanges(Pair)   // no straight line fits the exchanges between these two counters
  | routes(Counter)   // two routes to this counter have no position in common
  | circuit(Counter)  // a loop of links through this counter keeps moving its span or position

pub spec fn are_true(spans: Spans, world: World, instant: Instant) -> Bool {
  every counter, span in spans { world.is_in(counter, span, instant) }
}

spec fn confines(spans: Spans, counter: Counter, limit: Span) -> Bool {
  spans.get(counter) is some(span) and span.is_within(limit)
}

// Whether `narrow` lists every counter that `wide` does, with no wider a span.
pub spec fn are_within(narrow: Spans, wide: Spans) -> Bool {
  every counter, span in wide { confines(narrow, counter, span) }
}

// Whether this fit has nothing to add to the spans, and casts no doubt on them.
spec fn is_used_up(pair: Pair, fit: Fit, spans: Spans) -> Bool {
  if spans.get(pair.from) is some(source) {
    not fit.is_contradicted()
      and if fit.translate(source) is some(target) { confines(spans, pair.to, target) }
  }
}

// Whether the spans hold all that follows from the reading, by any route.
spec fn are_settled(spans: Spans, atlas: Atlas, origin: Reading) -> Bool {
  confines(spans, origin.counter, Span { first: origin.sample, last: origin.sample })
    and every pair, fit in atlas.fits { is_used_up(pair, fit, spans) }
}

// Whether the spans hold nothing that doesn't follow from the reading.
spec fn are_justified(spans: Spans, atlas: Atlas, origin: Reading) -> Bool {
  is_true = every world: World {
    every instant: Instant {
      if atlas.is_true_of(world) and world.shows(origin, instant) {
        are_true(spans, world, instant)
      }
    }
  }

  is_true and every other: Spans {
    if are_settled(other, atlas, origin) { are_within(other, spans) }
  }
}

spec fn is_sound(lineage: Lineage?, atlas: Atlas, spans: Spans) -> Bool {
  every world: World {
    if lineage is some(watch) and atlas.is_true_of(world) { watch.is_true_of(world, spans) }
  }
}

// How many times `locate` carries a span before it watches for loops. One that disagrees by a few
// samples takes just those off a span each time around. If that stops soon, the rest is the answer.
fn patience(atlas: Atlas) -> Int { max(10_000, 10 * atlas.fits.size) }

// Finds where each counter was when `origin` was read. It fails if it meets a Contradiction.
// That doesn't show which counter was unsteady, so any span that it gave would be a guess.
//
// The answer is the overlap of every route's. Picking one route, such as the shortest, would let a
// new exchange switch to a worse one.
pub fn locate(atlas: Atlas, origin: Reading) -> Spans {
  claim terminates

  // The true position is in every span.
  claim every world: World {
    every instant: Instant {
      if atlas.is_true_of(world) and world.shows(origin, instant) {
        succeeds and are_true(result, world, instant)
      }
    }
  }

  // Every route has been used, and nothing else has.
  claim if succeeds { are_settled(result, atlas, origin) }
  claim every other: Spans {
    if are_settled(other, atlas, origin) {
      fails Contradiction.circuit(_) or (succeeds and are_within(other, result))
    }
  }

  // A loop is only blamed if no steady counters could have made these exchanges.
  claim if fails Contradiction.circuit(_) {
    not any world: World { atlas.is_true_of(world) }
  }

  // No span is given for a counter whose exchanges contradict each other, and none is blamed
  // wrongly.
  claim if succeeds {
    every pair, fit in atlas.fits { not (result.has(pair.from) and fit.is_contradicted()) }
  }

  claim if fails Contradiction.exchanges(pair) {
    atlas.fits.get(pair) is some(fit) and fit.is_contradicted()
  }

  // A fit is only looked at again if the span that it starts from has narrowed.
  spec fits = atlas.fits.entry_list()
  pairs_from = atlas.pairs_from()
  var spans = Spans(), agenda = Agenda.new(origin.counter)
  var lineage: Lineage? = none, period = patience(atlas), left = period
  spans[origin.counter] = Span { first: origin.sample, last: origin.sample }
  while agenda.next() is some(visit) {
    decreases (total_slack(fits, spans), agenda.waiting.size)
    invariant period > 0
    invariant confines(spans, origin.counter, Span { first: origin.sample, last: origin.sample })
    invariant every pair, fit in atlas.fits {
      agenda.waiting.has(pair.from) or is_used_up(pair, fit, spans)
    }

    invariant are_justified(spans, atlas, origin) and is_sound(lineage, atlas, spans)

    // A lineage only sees a loop that a limit was already in, so it starts afresh now and then.
    if left <= 0 {
      lineage = Lineage.new()
      if period < 1 << 60 { period *= 2 }
      left = period
    }

    spec (slack_before, waiting_before) = (total_slack(fits, spans), agenda.waiting.size)
    pairs = pairs_from.get(visit.counter) else continue
    left -= pairs.size
    for at, pair in pairs {
      invariant every other, its_fit in atlas.fits {
        pairs[at..].has(other)
          or agenda.waiting.has(other.from)
          or is_used_up(other, its_fit, spans)
      }

      invariant are_justified(spans, atlas, origin) and is_sound(lineage, atlas, spans)
      invariant total_slack(fits, spans) < slack_before
        or (total_slack(fits, spans) == slack_before and agenda.waiting.size == waiting_before)

      spec before = spans
      fit = atlas.fits[pair]
      match carry(edit spans, pair, fit) {
        :unchanged => {}
        :narrowed(wider) => {
          if edit lineage is some(watch) and watch.closes_loop(pair, wider, spans) {
            fail Contradiction.circuit(pair.to)
          }

          agenda.add(visit.onward(fit, pair.to, spans[pair.to]))
        }
        :contradicted(why) => fail why
      }

      proof narrowing_takes_up_slack(fits, before, spans, pair)
    }
  }

  spans
}

type Progress = unchanged | narrowed(before: Span?) | contradicted(Contradiction)

// Narrows the span at one end of a fit by the span at its other end.
fn carry(edit spans: Spans, pair: Pair, fit: Fit) -> Progress {
  claim are_within(spans, old spans)
  claim if result is :contradicted(:exchanges(blamed)) { blamed == pair and fit.is_contradicted() }
  claim if result is :unchanged { identical(spans, old spans) }
  claim if result is :narrowed(wider) {
    wider == (old spans).get(pair.to) and spans.get(pair.to) != wider
  }

  claim result is not :contradicted(:circuit(_))
  claim every world: World {
    if result is :narrowed(_)
        and pair.from != pair.to
        and fit.allows(world.relation(pair.from, pair.to)) {
      is_true_step(world, pair, old spans, spans)
    }
  }

  claim every counter: Counter {
    counter == pair.to or spans.get(counter) == (old spans).get(counter)
  }

  claim if result is not :contradicted(_) and pair.from != pair.to { is_used_up(pair, fit, spans) }
  claim every world: World {
    every instant: Instant {
      if fit.allows(world.relation(pair.from, pair.to)) and are_true(old spans, world, instant) {
        result is not :contradicted(_) and are_true(spans, world, instant)
      }
    }
  } by {
    if (old spans).get(pair.from) is some(source) and fit.translate(source) is some(target) {
      truth_is_carried(world, instant, pair.from, pair.to, source, target)
      if (old spans).get(pair.to) is some(known) {
        true_spans_overlap(world, instant, pair.to, known, target)
      }
    }
  }

  claim every other: Spans {
    if is_used_up(pair, fit, other) and are_within(other, old spans) {
      result is not :contradicted(_) and are_within(other, spans)
    }
  } by {
    if (old spans).get(pair.from) is some(wide)
        and fit.translate(wide) is not none
        and other.get(pair.from) is some(narrow) {
      knowing_more_never_widens(fit, fit, wide, narrow)
    }
  }

  source = spans.get(pair.from) else return :unchanged
  if fit.is_contradicted() { return :contradicted(:exchanges(pair)) }
  var target = fit.translate(source) else return :unchanged
  before: Span? = spans.get(pair.to)
  if before is some(known) {
    if known.is_within(target) { return :unchanged }
    target = known.overlap(target) else return :contradicted(:routes(pair.to))
  }

  spans[pair.to] = target
  :narrowed(before)
}

// Learning more never widens a span or loses one, however many links away its counter is.
pub proof fn chains_never_widen(earlier: Atlas, later: Atlas, origin: Reading) {
  require later.refines(earlier)
  claim if locate(later, origin) returns after and locate(earlier, origin) returns before {
    are_within(after, before)
  }

  // Knowing less can't meet a contradiction, other than a loop that takes too long to settle.
  claim if locate(later, origin) succeeds and locate(earlier, origin) fails why {
    why is :circuit(_)
  }

  if locate(later, origin) returns after {
    prove every pair, fit in earlier.fits { is_used_up(pair, fit, after) } by {
      if after.get(pair.from) is some(source) {
        knowing_more_never_widens(fit, later.fits[pair], source, source)
      }
    }
  }
}
