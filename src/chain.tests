import random
import ./helpers { add_round_trips, trip }

const desk = Counter { machine: 0, run: 1 }
const booth = Counter { machine: 1, run: 1 }
const stage = Counter { machine: 2, run: 1 }
const marker = Reading { counter: desk, sample: 24_000 }

fn span_on(atlas: Atlas, counter: Counter) -> Span? { locate(atlas, marker).get(counter) }

test "a marker is exact on its own counter, and unknown on one that nothing reaches" {
  var atlas = Atlas.new()
  add_round_trips(edit atlas, booth, stage, offset: 0, delay: 10)
  expect locate(atlas, marker) == Map.of_pairs([(desk, Span { first: 24_000, last: 24_000 })])
}

test "offsets and errors add up along a chain, whichever link was learned first" {
  var atlas = Atlas.new()
  add_round_trips(edit atlas, booth, stage, offset: 500, delay: 20)
  add_round_trips(edit atlas, desk, booth, offset: 1000, delay: 10)
  expect span_on(atlas, stage) == Span { first: 25_468, last: 25_532 }
}

test "a slow shortcut doesn't widen the range, and a quick one narrows it" {
  var atlas = Atlas.new()
  add_round_trips(edit atlas, desk, booth, offset: 1000, delay: 10)
  add_round_trips(edit atlas, booth, stage, offset: 500, delay: 20)
  add_round_trips(edit atlas, desk, stage, offset: 1500, delay: 900)
  expect span_on(atlas, stage) == Span { first: 25_468, last: 25_532 }
  add_round_trips(edit atlas, desk, stage, offset: 1500, delay: 2)
  expect span_on(atlas, stage) == Span { first: 25_497, last: 25_503 }
}

test "two routes can each set one end of the range" {
  var atlas = Atlas.new()
  add_round_trips(edit atlas, desk, booth, offset: 1000, delay: 10)
  add_round_trips(edit atlas, booth, stage, offset: 500, delay: 20)
  add_round_trips(edit atlas, desk, stage, offset: 1540, delay: 30)
  expect span_on(atlas, stage) == Span { first: 25_509, last: 25_532 }
}

test "routes that disagree give no answer" {
  var atlas = Atlas.new()
  add_round_trips(edit atlas, desk, booth, offset: 1000, delay: 10)
  add_round_trips(edit atlas, booth, stage, offset: 500, delay: 20)
  add_round_trips(edit atlas, desk, stage, offset: 9000, delay: 10)
  expect locate(atlas, marker) fails Contradiction.routes(stage)
}

// After round trips with an offset of 1000, this message arrives 500 samples before it could
// have left.
fn contradict(edit atlas: Atlas, from: Counter, to: Counter) {
  _ = atlas.learn(trip(from, 96_000, to, 96_500))
}

test "exchanges that contradict each other aren't mistaken for too few" {
  var atlas = Atlas.new()
  _ = atlas.learn(trip(desk, 0, booth, 1010))
  expect span_on(atlas, booth) is none

  add_round_trips(edit atlas, desk, booth, offset: 1000, delay: 10)
  contradict(edit atlas, desk, booth)
  expect locate(atlas, marker) fails Contradiction.exchanges(Pair { from: desk, to: booth })
  expect locate(atlas, Reading { counter: booth, sample: 0 }) fails Contradiction.exchanges(Pair {
    from: booth,
    to: desk,
  })
}

test "another route doesn't hide a contradiction" {
  var atlas = Atlas.new()
  add_round_trips(edit atlas, desk, stage, offset: 500, delay: 10)
  add_round_trips(edit atlas, stage, booth, offset: 500, delay: 10)
  add_round_trips(edit atlas, desk, booth, offset: 1000, delay: 10)
  contradict(edit atlas, desk, booth)
  expect locate(atlas, marker) fails Contradiction.exchanges(Pair { from: desk, to: booth })
}

test "a contradiction between other machines only matters once the marker reaches one of them" {
  var atlas = Atlas.new()
  add_round_trips(edit atlas, booth, stage, offset: 1000, delay: 10)
  contradict(edit atlas, booth, stage)
  expect locate(atlas, marker).keys() == [desk]

  add_round_trips(edit atlas, desk, stage, offset: 0, delay: 10)
  expect locate(atlas, marker) fails Contradiction.exchanges(Pair { from: stage, to: booth })
}

// Each counter is linked to one or two of the few before it, as runs are that overlap in time.
// Going over every fit for each step of the way would be far too slow for a test.
test "a marker reaches thousands of counters quickly, in whatever order they were linked" {
  set_time_limit(120s)
  var rng = random.new(each(1..=3))
  counters = List.filled_by(30_000, machine => Counter { machine, run: 1 })
  var links = List<(Int, Int)>()
  for later in 1..counters.size {
    for _ in 0..rng.between(1, 2) {
      links.push((rng.between(max(later - 3, 0), later - 1), later))
    }
  }

  rng.shuffle(edit links)
  var atlas = Atlas.new()
  for (a, b) in links {
    add_round_trips(edit atlas, counters[a], counters[b], offset: 0, delay: rng.below(4))
  }

  spans = locate(atlas, Reading { counter: counters[rng.below(counters.size)], sample: 24_000 })
  expect counters.all(
    counter => spans.get(counter) is some(span) and span.first <= 24_000 <= span.last
  )
}

const van = Counter { machine: 3, run: 1 }
const far = 10_000_000_000

// A ring that's out by `at_start` samples at first and by `at_end` at last, and a van that's far
// from it.
fn ring(at_start: Int, at_end: Int, delay: Int) -> Atlas {
  var atlas = Atlas.new()
  add_round_trips(edit atlas, van, desk, delay: delay, apart: far)
  add_round_trips(edit atlas, desk, booth, apart: far)
  add_round_trips(edit atlas, booth, stage, apart: far)
  add_round_trips(edit atlas, stage, desk, offset: at_start, apart: far, gain: at_end - at_start)
  atlas
}

const slate = Reading { counter: van, sample: far / 2 }

test "a loop that disagrees by a few samples is found promptly, however wide the range" {
  gap = each(-10, -4, 4, 10)
  expect locate(ring(gap, gap, delay: 100), slate) fails Contradiction.routes(_)
  expect locate(ring(gap, gap, delay: far / 5), slate) fails Contradiction.circuit(_)
}

test "a loop that's only out by its links' rounding doesn't narrow anything" {
  spans = locate(ring(each(-3..=3), 0, delay: far / 5), slate)
  expect spans[desk] == locate(ring(0, 0, delay: far / 5), slate)[desk]
}

test "a loop that disagrees over part of a range is reported, unless it soon settles" {
  steep = ring(-far / 20, far / 20, delay: 1000)
  expect locate(steep, slate) == settle_slowly(steep, slate)
  expect locate(steep, slate)[desk] == Span { first: far / 2 - 42, last: far / 2 + 42 }
  expect locate(ring(-100, 100, delay: far / 5), slate) fails Contradiction.circuit(_)
}

// This goes over every fit until nothing changes. It's none if a span runs out.
fn settle_slowly(atlas: Atlas, origin: Reading) -> Spans? {
  var spans = Map.of_pairs([(origin.counter, Span { first: origin.sample, last: origin.sample })])
  loop {
    before = copy spans
    for pair, fit in atlas.fits {
      source = spans.get(pair.from) else continue
      target = fit.translate(source) else continue
      spans[pair.to] = try target.overlap(spans.get(pair.to) else target)
    }

    if spans == before { return spans }
  }
}

// A ring of any length, with any shortcuts, whose links may each be a little out.
fn random_ring(seed: Int, delay: Int) -> Atlas {
  var rng = random.new(seed), atlas = Atlas.new()
  counters = List.filled_by(rng.between(3, 7), at => Counter { machine: at + 4, run: 1 })
  add_round_trips(edit atlas, van, counters[0], delay: delay, apart: far)
  for later in 1..counters.size {
    for earlier in 0..later {
      if not [1, counters.size - 1].has(later - earlier) and rng.below(3) > 0 { continue }
      gap = rng.between(-2, 2)
      add_round_trips(edit atlas, counters[earlier], counters[later], offset: gap, apart: far)
    }
  }

  atlas
}

test "any loops are contradicted in a wide range just when they are in a narrow one" (seed: Int) {
  narrow = random_ring(seed, delay: 50)
  wide = random_ring(seed, delay: far / 5)
  if settle_slowly(narrow, slate) is some(spans) {
    expect locate(narrow, slate) == spans and locate(wide, slate) == settle_slowly(wide, slate)
  } else {
    expect locate(narrow, slate) fails Contradiction.routes(_)
    expect locate(wide, slate) fails Contradiction.circuit(_)
  }
}
