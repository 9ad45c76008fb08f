// A machine in a real session, and what its log shows of how each of its runs ended.
import ./counters { Counter, Rate, Reading, Trip }
import ./fit { Sample }
import ./placement { Count, Ending }

pub type Workstation {
  pub name: Text,
  pub rate: Rate,
  pub readonly endings: List<Ending>,  // one for each run
}
  claim every at, ending in @endings {
    if ending is :still_recording { at == @endings.size - 1 }
  }

pub data Marker { reading: Reading, name: Text }

// `stops` has an item for each run. A run with no stop crashed, unless it's the last. All that's
// known of it so far is that it reached sample 0, and `measure_crashes` finds out more.
pub fn Workstation.new(take name: Text, rate: Rate, stops: [Count?]) -> Workstation {
  claim result.endings.size == stops.size
  claim every at, ending in result.endings {
    match ending {
      :stopped(sample) => stops[at] == sample
      :crashed(reached) => stops[at] is none and at < stops.size - 1 and reached == 0
      :still_recording => stops[at] is none and at == stops.size - 1
    }
  }

  endings = List<Ending>.filled_by(stops.size, at => match stops[at] {
    some(sample) => :stopped(sample)
    none if at == stops.size - 1 => :still_recording
    none => :crashed(0)
  })

  Workstation { name, rate, endings }
}

pub spec fn ending_of(machines: [Workstation], counter: Counter) -> Ending? {
  (try machines.get(counter.machine)).endings.get(counter.run - 1)
}

pub spec fn is_logged(reading: Reading, trips: [Trip], markers: [Marker]) -> Bool {
  (any trip in trips { trip.sent == reading or trip.received == reading })
    or any marker in markers { marker.reading == reading }
}

// Whether the runs and their endings are the same, except that a crashed run may have got further.
spec fn only_raises_crashes(later: [Workstation], earlier: [Workstation]) -> Bool {
  later.size == earlier.size and every index, machine in earlier {
    later[index].endings.size == machine.endings.size and every at, before in machine.endings {
      after = later[index].endings[at]
      if before is :crashed(reached) {
        after is :crashed(further) and further >= reached
      } else {
        after == before
      }
    }
  }
}

// Whether each crashed run's sample is as it was, or was logged in that run.
spec fn are_crashes_logged(
  later: [Workstation],
  earlier: [Workstation],
  trips: [Trip],
  markers: [Marker],
) -> Bool {
  every counter: Counter {
    if ending_of(later, counter) is some(:crashed(sample)) {
      ending_of(later, counter) == ending_of(earlier, counter)
        or is_logged(Reading { counter, sample }, trips, markers)
    }
  }
}

spec fn covers(machines: [Workstation], reading: Reading) -> Bool {
  if ending_of(machines, reading.counter) is some(:crashed(reached)) { reading.sample <= reached }
}

// Returns the machines with each crashed run's sample raised to the highest that was logged in it.
pub fn measure_crashes(
  machines: [Workstation],
  trips: [Trip],
  markers: [Marker],
) -> List<Workstation> {
  claim only_raises_crashes(result, machines)
  claim are_crashes_logged(result, machines, trips, markers)
  claim every reading: Reading {
    if is_logged(reading, trips, markers) { covers(result, reading) }
  }

  var measured = copy machines
  if not machines.any(machine => machine.endings.any(ending => ending is :crashed(_))) {
    return measured
  }

  for at, trip in trips {
    invariant every done in trips[..at] {
      covers(measured, done.sent) and covers(measured, done.received)
    }

    include(edit measured, trip.sent)
    include(edit measured, trip.received)
  }

  for marker in markers { include(edit measured, marker.reading) }

  measured
}

fn include(edit machines: List<Workstation>, reading: Reading) {
  claim only_raises_crashes(machines, old machines)
  claim every counter: Counter {
    before = ending_of(old machines, counter)
    if counter == reading.counter and before is some(:crashed(reached)) {
      ending_of(machines, counter) is some(:crashed(further))
        and further == max(reached, reading.sample)
    } else {
      ending_of(machines, counter) == before
    }
  }

  if edit machines.get(reading.counter.machine) is some(machine) {
    machine.raise_crash(reading.counter.run, reading.sample)
  }
}

fn Workstation.raise_crash(edit self, run: Size, sample: Sample) {
  if @endings.get(run - 1) is some(:crashed(reached)) {
    @endings[run - 1] = :crashed(max(reached, sample))
  }
}
