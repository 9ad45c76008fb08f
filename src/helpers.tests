import random { Rng }
import ./atlas { Atlas }
import ./counters { Counter, Reading, Trip }
import ./fit { Sample }

pub fn trip(from: Counter, sent: Sample, to: Counter, received: Sample) -> Trip {
  Trip {
    sent: Reading { counter: from, sample: sent },
    received: Reading { counter: to, sample: received },
  }
}

// Joins two counters as real machines would, with a round trip at sample 0 of `from` and another
// `apart` samples later. Each message takes `delay` samples. `to` is `offset` samples ahead at the
// first, and `gain` more at the second.
pub fn add_round_trips(
  edit atlas: Atlas,
  from: Counter,
  to: Counter,
  offset: Int = 0,
  delay: Int = 0,
  apart: Int = 48_000,
  gain: Int = 0,
) {
  for (at, ahead) in [(0, offset), (apart, offset + gain)] {
    _ = atlas.learn(trip(from, at, to, at + ahead + delay))
    _ = atlas.learn(trip(to, at + ahead + delay, from, at + 2 * delay))
  }
}

// Two readings of a counter, at the same two instants as every other's.
pub data Stretch { counter: Counter, start: Sample, end: Sample }

// Adds messages that keep `to` from being over `slack` samples ahead of the line through these
// readings. They're made up to be exact, where a real message would leave a sample of doubt.
pub fn pin_one_way(edit atlas: Atlas, from: Stretch, to: Stretch, slack: Int = 0) {
  _ = atlas.learn(trip(from.counter, from.start, to.counter, to.start + slack - 1))
  _ = atlas.learn(trip(from.counter, from.end, to.counter, to.end + slack - 1))
}

// With no slack, this leaves only the line through these readings.
pub fn pin_both_ways(edit atlas: Atlas, a: Stretch, b: Stretch, slack: Int = 0) {
  pin_one_way(edit atlas, a, b, slack)
  pin_one_way(edit atlas, b, a, slack)
}

// A studio of up to five machines, with any links. Its times are coarse, so that they often tie.
pub fn random_scenario(edit rng: Rng) -> Text {
  count = rng.between(1, 5)
  var text = "session 20s --interval {pick(edit rng, ["700ms", "1s", "3s", "15s"])}\n"
  for machine in 0..count {
    rate = pick(edit rng, ["1", "7", "44100", "48000", "48000", "192000", "10000000"])
    drift = pick(edit rng, ["0", "0", "-37.251", "80", "0.001", "-500000", "500000"])
    var on_since = rng.below(3)
    text.add("machine m{machine} --rate {rate} --drift {drift} --start {on_since}s\n")
    while on_since <= 20 {
      stop = on_since + rng.below(25)
      for near in [on_since * 1000, rng.between(on_since * 1000, stop * 1000), stop * 1000 - 1] {
        if on_since * 1000 <= near < stop * 1000 and near <= 20_000 and rng.below(2) == 0 {
          text.add("marker x --on m{machine} --at {near}ms\n")
        }
      }

      down = rng.below(3)
      if stop <= 20 { text.add("restart m{machine} --at {stop}s --down {down}s\n") }
      on_since = stop + down
    }

    for other in 0..machine {
      if rng.below(3) == 0 { continue }
      times = List.filled_by(3, _ => pick(edit rng, ["0s", "0s", "30us", "2ms", "400ms", "4s"]))
      text.add("link m{machine} m{other} --delay {times[0]} --return-delay {times[1]}")
      text.add(" --jitter {times[2]} --loss {pick(edit rng, ["0", "0", "30", "90"])}\n")
    }
  }

  text
}

fn pick(edit rng: Rng, choices: [Str]) -> Text { choices[rng.below(choices.size)] }

// One table of a report, split into words. The row that names its columns is left out.
pub data PrintedTable { title: List<Text>, rows: List<List<Text>> }

// The tables whose titles begin with `start`.
pub fn printed_tables(report: Str, start: Str) -> List<PrintedTable> {
  report.split_text("\n\n").filter(part => part.starts_with(start)).map(part => {
    lines = part.lines().map(line => line.words().map(word => Text(word)))
    PrintedTable { title: lines[0], rows: lines[2..] }
  })
}

pub fn whole(word: Str) -> Int { word.to_int() else panic("expected a whole number") }
