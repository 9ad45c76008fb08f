// Describes the simulated machines as a World, so that what's proved of nodes in any steady world
// applies to the samples that the report calls true.
import ./ceilings { Line }
import ./counters { Counter, Instant, Motion, Position, Reading, Trip, World }
import ./fit { Span, any_speed }
import ./machine { Machine, Run, Time }
import ./slopes { Ratio }

const micros_per_billion_seconds = 1_000_000_000_000_000

pub spec fn instant(time: Duration) -> Instant { Instant { ticks: time.micros() } }

// How many samples a machine counts in a billion seconds.
spec fn speed(machine: Machine) -> Int {
  claim 500_000_000 <= result <= 15_000_000_000_000_000

  machine.rate * (1_000_000_000 + machine.drift.units)
}

// A counter that's at 0 at `start`.
spec fn motion(speed: Int, start: Duration) -> Motion {
  require speed > 0

  slope = Ratio { rise: speed, run: micros_per_billion_seconds }
  Motion { line: Line { slope, lift: -speed * start.micros() } }
}

// Any counter that doesn't exist runs at 1 Hz.
spec fn motion_of(machines: [Machine], counter: Counter) -> Motion {
  machine = machines.get(counter.machine) else return motion(1_000_000_000, 0s)
  run = machine.runs.get(counter.run - 1) else return motion(1_000_000_000, 0s)
  motion(speed(machine), run.start)
}

pub spec fn world_of(machines: [Machine]) -> World {
  opaque

  claim every counter: Counter { result.motion(counter) == motion_of(machines, counter) }

  var motions = SpecMap<Counter, Motion>()
  otherwise = motion(1_000_000_000, 0s)
  for index, machine in machines {
    invariant every counter: Counter {
      (motions.get(counter) else otherwise)
        == if counter.machine < index { motion_of(machines, counter) } else { otherwise }
    }

    for at, _ in machine.runs {
      invariant every counter: Counter {
        is_done = counter.machine < index or (counter.machine == index and counter.run <= at)
        (motions.get(counter) else otherwise)
          == if is_done { motion_of(machines, counter) } else { otherwise }
      }

      if Size.of(index) is some(number) and Size.of(at + 1) is some(run) {
        counter = Counter { machine: number, run }
        motions = motions.with_entry(counter, motion_of(machines, counter))
      }
    }
  }

  World { motions, otherwise }
}

// The sample of a run at `time`, as if its counter went on forever in both directions.
pub spec fn sample_at(machine: Machine, run: Run, time: Duration) -> Int {
  opaque
  ((time.micros() - run.start.micros()) * speed(machine)).floor_div(micros_per_billion_seconds)
}

pub proof fn counts_from_start(machine: Machine, run: Run, time: Time) {
  require run.start >= 0s
  claim (sample_at(machine, run, time) >= 0) == (run.start <= time)
  claim if run.start <= time {
    sample_at(machine, run, time) == machine.count(time - run.start)
  }
}

pub proof fn counts_forward(machine: Machine, run: Run, earlier: Duration, later: Duration) {
  claim if earlier <= later {
    sample_at(machine, run, earlier) <= sample_at(machine, run, later)
  }
}

pub proof fn is_in_world(machines: [Machine], counter: Counter, span: Span, time: Time) {
  require counter.machine < machines.size, 1 <= counter.run <= machines[counter.machine].runs.size

  spec machine = machines[counter.machine]
  claim world_of(machines).is_in(counter, span, instant(time))
    == (span.first <= sample_at(machine, machine.runs[counter.run - 1], time) <= span.last)
}

pub proof fn position_is_shown(machines: [Machine], reading: Reading, time: Time) {
  spec counter = reading.counter

  require counter.machine < machines.size

  spec machine = machines[counter.machine]

  require machine.position(time) == Position { run: counter.run, sample: reading.sample }

  claim world_of(machines).shows(reading, instant(time))

  counts_from_start(machine, machine.runs[counter.run - 1], time)
}

// Whether the reading was true at some instant up to `time`.
pub spec fn was_read_by(machines: [Machine], reading: Reading, time: Duration) -> Bool {
  any earlier: Instant {
    earlier.ticks <= time.micros() and world_of(machines).shows(reading, earlier)
  }
}

pub proof fn trip_is_permitted(machines: [Machine], trip: Trip, arrival: Time) {
  require was_read_by(machines, trip.sent, arrival)
  require world_of(machines).shows(trip.received, instant(arrival))
  claim world_of(machines).permits(trip)

  // The limits on a rate and a drift keep every pair of speeds inside `any_speed`.
  prove any_speed.has(world_of(machines).relation(trip.sent.counter, trip.received.counter).slope)
}
