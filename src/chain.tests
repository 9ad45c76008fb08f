import random
import ./helpers { link, trip }

const desk = Counter { machine: 0, run: 1 }
const booth = Counter { machine: 1, run: 1 }
const stage = Counter { machine: 2, run: 1 }
const marker = Reading { counter: desk, sample: 24_000 }

fn span_on(atlas: Atlas, counter: Counter) -> Span? { locate(atlas, marker).get(counter) }

test "a marker is exact on its own counter, and unknown on one that nothing reaches" {
  var atlas = Atlas.new()
  link(edit atlas, booth, stage, offset: 0, delay: 10)
  expect locate(atlas, marker) == Map.of_pairs([(desk, Span { first: 24_000, last: 24_000 })])
}

test "offsets and errors add up along a chain, whichever link was learned first" {
  var atlas = Atlas.new()
  link(edit atlas, booth, stage, offset: 500, delay: 20)
  link(edit atlas, desk, booth, offset: 1000, delay: 10)
  expect span_on(atlas, stage) == Span { first: 25_468, last: 25_532 }
}

test "a slow shortcut doesn't widen the range, and a quick one narrows it" {
  var atlas = Atlas.new()
  link(edit atlas, desk, booth, offset: 1000, delay: 10)
  link(edit atlas, booth, stage, offset: 500, delay: 20)
  link(edit atlas, desk, stage, offset: 1500, delay: 900)
  expect span_on(atlas, stage) == Span { first: 25_468, last: 25_532 }
  link(edit atlas, desk, stage, offset: 1500, delay: 2)
  expect span_on(atlas, stage) == Span { first: 25_497, last: 25_503 }
}

test "two routes can each set one end of the range" {
  var atlas = Atlas.new()
  link(edit atlas, desk, booth, offset: 1000, delay: 10)
  link(edit atlas, booth, stage, offset: 500, delay: 20)
  link(edit atlas, desk, stage, offset: 1540, delay: 30)
  expect span_on(atlas, stage) == Span { first: 25_509, last: 25_532 }
}

test "routes that disagree give no answer" {
  var atlas = Atlas.new()
  link(edit atlas, desk, booth, offset: 1000, delay: 10)
  link(edit atlas, booth, stage, offset: 500, delay: 20)
  link(edit atlas, desk, stage, offset: 9000, delay: 10)
  expect locate(atlas, marker) fails Contradiction.routes(stage)
}

// After `link` with an offset of 1000, this message arrives 500 samples before it could have left.
fn contradict(edit atlas: Atlas, from: Counter, to: Counter) {
  _ = atlas.learn(trip(from, 96_000, to, 96_500))
}

test "exchanges that contradict each other aren't mistaken for too few" {
  var atlas = Atlas.new()
  _ = atlas.learn(trip(desk, 0, booth, 1010))
  expect span_on(atlas, booth) is none

  link(edit atlas, desk, booth, offset: 1000, delay: 10)
  contradict(edit atlas, desk, booth)
  expect locate(atlas, marker) fails Contradiction.exchanges(Pair { from: desk, to: booth })
  expect locate(atlas, Reading { counter: booth, sample: 0 }) fails Contradiction.exchanges(Pair {
    from: booth,
    to: desk,
  })
}

test "another route doesn't hide a contradiction" {
  var atlas = Atlas.new()
  link(edit atlas, desk, stage, offset: 500, delay: 10)
  link(edit atlas, stage, booth, offset: 500, delay: 10)
  link(edit atlas, desk, booth, offset: 1000, delay: 10)
  contradict(edit atlas, desk, booth)
  expect locate(atlas, marker) fails Contradiction.exchanges(Pair { from: desk, to: booth })
}

test "a contradiction between other machines only matters once the marker reaches one of them" {
  var atlas = Atlas.new()
  link(edit atlas, booth, stage, offset: 1000, delay: 10)
  contradict(edit atlas, booth, stage)
  expect locate(atlas, marker).keys() == [desk]

  link(edit atlas, desk, stage, offset: 0, delay: 10)
  expect locate(atlas, marker) fails Contradiction.exchanges(Pair { from: stage, to: booth })
}

// Each counter is linked to one or two of the few before it, as runs are that overlap in time.
// Going over every fit for each step of the way would be far too slow for a test.
test "a marker reaches thousands of counters quickly, in whatever order they were linked" {
  set_time_limit(120s)
  var rng = random.new(each(1..=3))
  counters = List.filled_by(30_000, machine => Counter { machine, run: 1 })
  var links = List<(Int, Int)>()
  for later in 1..counters.size {
    for _ in 0..rng.between(1, 2) {
      links.push((rng.between(max(later - 3, 0), later - 1), later))
    }
  }

  rng.shuffle(edit links)
  var atlas = Atlas.new()
  for (a, b) in links {
    link(edit atlas, counters[a], counters[b], offset: 0, delay: rng.below(4))
  }

  spans = locate(atlas, Reading { counter: counters[rng.below(counters.size)], sample: 24_000 })
  expect counters.all(
    counter => spans.get(counter) is some(span) and span.first <= 24_000 <= span.last
  )
}
