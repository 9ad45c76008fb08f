// Looks up how far each crashed run got, since its log has no stop to say where it ended.
import ./counters { Counter, Reading, Trip }
import ./placement { Count }
import ./session { Marker, Workstation }

// The highest sample of each run that crashed. No other run is listed.
pub type Crashes = Map<Counter, Count>

pub fn find_crashes(machines: [Workstation], trips: [Trip], markers: [Marker]) -> Crashes {
  var crashes = Crashes()
  for index, machine in machines {
    for run in 1..machine.stops.size {
      if machine.stops[run - 1] is none { crashes[Counter { machine: index, run }] = 0 }
    }
  }

  if crashes.is_empty() { return crashes }
  for trip in trips {
    include(edit crashes, trip.sent)
    include(edit crashes, trip.received)
  }

  for marker in markers { include(edit crashes, marker.reading) }
  crashes
}

fn include(edit crashes: Crashes, reading: Reading) {
  edit highest = crashes.get(reading.counter) else return
  highest = max(highest, reading.sample)
}
