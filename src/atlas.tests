import ./fit { Sample, Span }
import ./helpers { add_round_trips, trip }

const desk = Counter { machine: 0, run: 1 }
const booth = Counter { machine: 1, run: 1 }
const booth_again = Counter { machine: 1, run: 2 }

fn Atlas.step(self, from: Counter, sample: Sample, to: Counter) -> Span? {
  (try @fits.get(Pair { from, to })).translate(Span { first: sample, last: sample })
}

test "trips relate two counters in both directions" {
  var atlas = Atlas.new()
  add_round_trips(edit atlas, desk, booth, offset: 1000, delay: 10)
  expect atlas.step(desk, 24_000, booth) == Span { first: 24_989, last: 25_011 }
  expect atlas.step(booth, 25_000, desk) == Span { first: 23_989, last: 24_011 }
  expect not atlas.learn(trip(desk, 0, booth, 1010))
}

test "a round trip across a reset isn't fitted as one" {
  var atlas = Atlas.new()
  _ = atlas.learn(trip(desk, 0, booth, 1010))
  _ = atlas.learn(trip(booth_again, 5, desk, 20))
  expect atlas.step(desk, 10, each(booth, booth_again)) is none
}

test "each run of a machine has its own offset" {
  var atlas = Atlas.new()
  add_round_trips(edit atlas, desk, booth, offset: 1000, delay: 10)
  add_round_trips(edit atlas, desk, booth_again, offset: 0, delay: 10)
  expect atlas.step(desk, 24_000, booth) == Span { first: 24_989, last: 25_011 }
  expect atlas.step(desk, 24_000, booth_again) == Span { first: 23_989, last: 24_011 }
}
