import ./atlas { Atlas }
import ./counters { Counter, Reading, Trip }
import ./fit { Sample }

pub fn trip(from: Counter, sent: Sample, to: Counter, received: Sample) -> Trip {
  Trip {
    sent: Reading { counter: from, sample: sent },
    received: Reading { counter: to, sample: received },
  }
}

// Two round trips 48,000 samples apart, in which each message takes `delay` samples.
pub fn link(edit atlas: Atlas, from: Counter, to: Counter, offset: Int, delay: Int) {
  for at in [0, 48_000] {
    _ = atlas.learn(trip(from, at, to, at + offset + delay))
    _ = atlas.learn(trip(to, at + offset + delay, from, at + 2 * delay))
  }
}
