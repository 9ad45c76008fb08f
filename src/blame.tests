import random
import ./atlas { Atlas }
import ./counters { Counter }
import ./helpers { trip }

const desk = Counter { machine: 0, run: 1 }
const booth = Counter { machine: 1, run: 1 }
const pair = Pair { from: desk, to: booth }

fn are_refuted(trips: [Trip]) -> Bool {
  var atlas = Atlas.new()
  for each_trip in trips { _ = atlas.learn(each_trip) }
  atlas.fits.any((_, fit) => fit.is_contradicted())
}

test "two messages are enough if a reply left after it arrived" {
  there = trip(desk, 500, booth, 500)
  back = trip(booth, 600, desk, 400)
  expect blame(pair, [trip(desk, 0, booth, 900), there, back]) == [there, back]
}

test "at most three messages are blamed, and all of them are needed" (seed: Int) {
  var rng = random.new(seed)
  trips = List.filled_by(rng.between(2, 60), _ => {
    sent = rng.below(300)
    received = sent + rng.between(-6, 20)
    if rng.below(2) == 0 {
      trip(desk, sent, booth, received)
    } else {
      trip(booth, sent, desk, received)
    }
  })

  if not are_refuted(trips) { return }
  blamed = blame(pair, trips)
  expect blamed.size <= 3 and blamed.all(one => trips.has(one)) and are_refuted(blamed)
  for at in 0..blamed.size { expect not are_refuted(blamed[..at] + blamed[at + 1..]) }
}
