// Looks up how far each crashed run got, since its log has no stop to say where it ended.
import ./counters { Counter, Reading, Trip }
import ./placement { Count }
import ./session { Marker, Workstation }

// The highest sample of each run that crashed. No other run is listed.
pub type Crashes = Map<Counter, Count>

// Whether the run has no stop, and isn't its machine's last.
pub spec fn has_crashed(machines: [Workstation], counter: Counter) -> Bool {
  machines.get(counter.machine) is some(machine)
    and 1 <= counter.run < machine.stops.size
    and machine.stops[counter.run - 1] is none
}

pub spec fn is_logged(reading: Reading, trips: [Trip], markers: [Marker]) -> Bool {
  (any trip in trips { trip.sent == reading or trip.received == reading })
    or any marker in markers { marker.reading == reading }
}

spec fn covers(crashes: Crashes, reading: Reading) -> Bool {
  if crashes.get(reading.counter) is some(highest) { reading.sample <= highest }
}

pub fn find_crashes(machines: [Workstation], trips: [Trip], markers: [Marker]) -> Crashes {
  claim every counter: Counter { result.has(counter) == has_crashed(machines, counter) }

  // Each sample is 0 or was logged in that run, and none that was logged is higher.
  claim every counter, sample in result {
    sample == 0 or is_logged(Reading { counter, sample }, trips, markers)
  }

  claim every reading: Reading {
    if is_logged(reading, trips, markers) { covers(result, reading) }
  }

  var crashes = Crashes()
  for index, machine in machines {
    for run in 1..machine.stops.size {
      if machine.stops[run - 1] is none { crashes[Counter { machine: index, run }] = 0 }
    }
  }

  if crashes.is_empty() { return crashes }
  for at, trip in trips {
    invariant every done in trips[..at] {
      covers(crashes, done.sent) and covers(crashes, done.received)
    }

    include(edit crashes, trip.sent)
    include(edit crashes, trip.received)
  }

  for marker in markers { include(edit crashes, marker.reading) }

  crashes
}

fn include(edit crashes: Crashes, reading: Reading) {
  edit highest = crashes.get(reading.counter) else return
  highest = max(highest, reading.sample)
}
