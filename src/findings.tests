import random
import ./helpers { random_scenario }
import ./scenario { parse }

fn Candidate.is_within(self, other: Candidate) -> Bool {
  @run == other.run
    and (other.span is not some(wide) or (@span is some(span) and span.is_within(wide)))
}

test "a marker's true sample is in its range, at every stage of any session" (seed: Int) {
  var rng = random.new(seed)
  var simulation = Simulation.new(parse(random_scenario(edit rng)), seed)
  for time in [2s, 9s, 20s] {
    simulation.run_until(time)
    for placed in simulation.placed {
      for index, placement in find(simulation, placed) {
        if simulation.scenario.machines[index].position(placed.marker.time) is some(truth) {
          exact = Candidate {
            run: truth.run,
            span: Span { first: truth.sample, last: truth.sample },
          }

          expect placement.candidates.any(candidate => exact.is_within(candidate))
          expect not placement.is_certain or placement.candidates.size == 1
        } else {
          expect not placement.is_certain
        }
      }
    }
  }
}

test "as a session goes on, no range widens and no run that was ruled out comes back" (seed: Int) {
  var rng = random.new(seed)
  var simulation = Simulation.new(parse(random_scenario(edit rng)), seed)
  for second in 0..10 {
    earlier = simulation.placed.map(placed => find(simulation, placed))
    earlier_time = simulation.now
    simulation.run_until((second + 1) * 2s)
    for marker, placements in earlier {
      for index, later in find(simulation, simulation.placed[marker]) {
        for candidate in later.candidates {
          is_new_run =
            simulation.scenario.machines[index].runs[candidate.run - 1].start > earlier_time
          expect is_new_run or placements[index].candidates.any(wide => candidate.is_within(wide))
        }
      }
    }
  }
}

test "a marker in a run's very last sample is still exact on its own machine" {
  text = "session 9s\nmachine a --rate 1\nmarker m --on a --at 5.1s\nrestart a --at 5.2s"
  var simulation = Simulation.new(parse(text), seed: 1)
  simulation.run_until(9s)
  only = Candidate { run: 1, span: Span { first: 5, last: 5 } }
  expect find(simulation, simulation.placed[0])
    == [Placement { candidates: [only], is_certain: true }]
}
