// Describes what really happened in a logged session, for claims to compare a survey with. It says
// what the proofs assume of a true log, and what it means for a marker's rows to be right.
import ./counters { Counter, Instant, Position, Reading, Trip, World }
import ./fit { Sample, is_at_least }
import ./placement { Placement, place_exactly }
import ./workstation { Marker, Workstation, ending_of, is_logged }

// What really happened: how each counter moved, and when each run that's over ended.
pub spec data Past { world: World, ends: SpecMap<Counter, Instant> }

// Whether the run had ended by that instant.
pub spec fn Past.is_over(self, counter: Counter, instant: Instant) -> Bool {
  @ends.get(counter) is some(end) and end.ticks <= instant.ticks
}

pub spec fn Past.has_begun(self, counter: Counter, instant: Instant) -> Bool {
  is_at_least(@world.motion(counter).line, instant.ticks, 0)
}

// Whether the run is over, and its counter had got that far by its end.
spec fn Past.had_reached(self, reading: Reading) -> Bool {
  @ends.get(reading.counter) is some(end)
    and is_at_least(@world.motion(reading.counter).line, end.ticks, reading.sample)
}

// Whether each stop is a true reading, each crashed run got as far as it says, a run that's still
// recording never ends, and no run began before an earlier one's end.
pub spec fn Past.has_ends(self, machine: Workstation, index: Size) -> Bool {
  every at, ending in machine.endings {
    counter = Counter { machine: index, run: at + 1 }
    (match ending {
      :still_recording => @ends.get(counter) is none
      :stopped(sample) =>
        @ends.get(counter) is some(end) and @world.shows(Reading { counter, sample }, end)
      :crashed(sample) => @had_reached(Reading { counter, sample })
    })
      and if @ends.get(counter) is some(end) {
        every later in at + 1..machine.endings.size {
          @world.motion(Counter { machine: index, run: later + 1 }).line.is_at_most(end.ticks, 0)
        }
      }
  }
}

pub spec fn Past.has_all_ends(self, machines: [Workstation]) -> Bool {
  every index, machine in machines { @has_ends(machine, index) }
}

pub spec fn Past.is_recording(self, counter: Counter, instant: Instant) -> Bool {
  is_at_least(@world.motion(counter).line, instant.ticks, 0)
    and if @ends.get(counter) is some(end) { instant.ticks < end.ticks }
}

// Whether a marker with this reading could have been placed at that instant.
pub spec fn Past.had_marker(self, origin: Reading, instant: Instant) -> Bool {
  @world.shows(origin, instant) and not @is_over(origin.counter, instant)
}

// Whether the placement has the true sample if the machine was recording, and is only certain then.
pub spec fn Past.bears_out(
  self,
  placement: Placement,
  runs: Int,
  index: Size,
  instant: Instant,
) -> Bool {
  (every at in 0..runs {
    every sample: Sample {
      counter = Counter { machine: index, run: at + 1 }
      if @is_recording(counter, instant) and @world.shows(Reading { counter, sample }, instant) {
        placement.is_true_of(Position { run: at + 1, sample })
      }
    }
  })
    and if placement.is_certain {
      any at in 0..runs {
        @is_recording(Counter { machine: index, run: at + 1 }, instant)
      }
    }
}

// The marker's own machine just has the logged reading.
pub spec fn Past.bears_all_out(
  self,
  placements: [Placement],
  machines: [Workstation],
  origin: Reading,
  instant: Instant,
) -> Bool {
  placements.size == machines.size and every index, machine in machines {
    if index == origin.counter.machine {
      placements[index] == place_exactly(origin.counter.run, origin.sample)
    } else {
      @bears_out(placements[index], machine.endings.size, index, instant)
    }
  }
}

// Whether the clocks were steady, and every message and stop is true, and nothing was read in a run
// after it had crashed. The crash may have come any time later.
pub spec fn Past.is_logged_by(
  self,
  machines: [Workstation],
  trips: [Trip],
  markers: [Marker],
) -> Bool {
  @has_all_ends(machines)
    and (every trip in trips { @world.permits(trip) })
    and every reading: Reading {
      if ending_of(machines, reading.counter) is some(:crashed(_))
          and is_logged(reading, trips, markers) {
        @had_reached(reading)
      }
    }
}
