import random { Rng }
import ./scenario { Mistake, parse }

// A studio of up to five machines, with any links. Its times are coarse, so that they often tie.
fn random_scenario(edit rng: Rng) -> Text {
  count = rng.between(1, 5)
  var text = "session 20s --interval {pick(edit rng, ["700ms", "1s", "3s", "15s"])}\n"
  for machine in 0..count {
    rate = pick(edit rng, ["1", "7", "44100", "48000", "48000", "192000", "10000000"])
    drift = pick(edit rng, ["0", "0", "-37.251", "80", "0.001", "-500000", "500000"])
    var on_since = rng.below(3)
    text.add("machine m{machine} --rate {rate} --drift {drift} --start {on_since}s\n")
    while on_since <= 20 {
      stop = on_since + rng.below(25)
      for near in [on_since * 1000, rng.between(on_since * 1000, stop * 1000), stop * 1000 - 1] {
        if on_since * 1000 <= near < stop * 1000 and near <= 20_000 and rng.below(2) == 0 {
          text.add("marker x --on m{machine} --at {near}ms\n")
        }
      }

      down = rng.below(3)
      if stop <= 20 { text.add("restart m{machine} --at {stop}s --down {down}s\n") }
      on_since = stop + down
    }

    for other in 0..machine {
      if rng.below(3) == 0 { continue }
      times = List.filled_by(3, _ => pick(edit rng, ["0s", "0s", "30us", "2ms", "400ms", "4s"]))
      text.add("link m{machine} m{other} --delay {times[0]} --return-delay {times[1]}")
      text.add(" --jitter {times[2]} --loss {pick(edit rng, ["0", "0", "30", "90"])}\n")
    }
  }

  text
}

fn pick(edit rng: Rng, choices: [Str]) -> Text { choices[rng.below(choices.size)] }

fn Candidate.is_within(self, other: Candidate) -> Bool {
  @run == other.run
    and (other.span is not some(wide) or (@span is some(span) and span.is_within(wide)))
}

test "a marker's true sample is in its range, at every stage of any session" (seed: Int) {
  var rng = random.new(seed)
  var simulation = Simulation.new(parse(random_scenario(edit rng)), seed)
  for time in [2s, 9s, 20s] {
    simulation.run_until(time)
    for placed in simulation.placed {
      for index, placement in find(simulation, placed) {
        if simulation.scenario.machines[index].position(placed.marker.time) is some(truth) {
          exact = Candidate {
            run: truth.run,
            span: Span { first: truth.sample, last: truth.sample },
          }

          expect placement.candidates.any(candidate => exact.is_within(candidate))
          expect not placement.is_certain or placement.candidates.size == 1
        } else {
          expect not placement.is_certain
        }
      }
    }
  }
}

test "as a session goes on, no range widens and no run that was ruled out comes back" (seed: Int) {
  var rng = random.new(seed)
  var simulation = Simulation.new(parse(random_scenario(edit rng)), seed)
  for second in 0..10 {
    earlier = simulation.placed.map(placed => find(simulation, placed))
    earlier_time = simulation.now
    simulation.run_until((second + 1) * 2s)
    for marker, placements in earlier {
      for index, later in find(simulation, simulation.placed[marker]) {
        for candidate in later.candidates {
          is_new_run =
            simulation.scenario.machines[index].runs[candidate.run - 1].start > earlier_time
          expect is_new_run or placements[index].candidates.any(wide => candidate.is_within(wide))
        }
      }
    }
  }
}

test "a marker in a run's very last sample is still exact on its own machine" {
  text = "session 9s\nmachine a --rate 1\nmarker m --on a --at 5.1s\nrestart a --at 5.2s"
  var simulation = Simulation.new(parse(text), seed: 1)
  simulation.run_until(9s)
  only = Candidate { run: 1, span: Span { first: 5, last: 5 } }
  expect find(simulation, simulation.placed[0])
    == [Placement { candidates: [only], is_certain: true }]
}
