// Asks the node that placed a marker where that marker is on every machine.
part proofs/findings

import ./chain { Spans, are_true, are_within, chains_never_widen, locate }
import ./counters { Counter }
import ./fit { Span }
import ./machine { Machine, Time }
import ./placement {
  Candidate, Ending, Placement, Recording, admits, are_numbered, follow, is_no_wider, is_possible,
  may_be_off, place, place_exactly, placements_never_widen,
}
import ./simulation { Placed, Simulation }
import ./truth {
  counts_forward, counts_from_start, instant, is_in_world, position_is_shown, sample_at, world_of,
}

// Returns a Placement for each machine, in the scenario's order.
pub fn find(simulation: Simulation, placed: Placed) -> List<Placement> {
  spec machines = simulation.scenario.machines
  spec atlas = simulation.nodes[placed.reading.counter.machine].atlas
  claim result.size == machines.size

  // It's right about where each machine really was when the marker was placed.
  claim if simulation.placed.has(placed) {
    every index, placement in result {
      placement.is_true_of(machines[index].position(placed.marker.time))
    }
  }

  // A candidate has a span just when the node has one, and it's no wider than the node's.
  claim if locate(atlas, placed.reading) returns spans {
    every index, placement in result { is_taken_from(spans, index, placement) }
  }

  origin = placed.reading
  proof if placed.is_true_of(machines) { position_is_shown(machines, origin, placed.marker.time) }
  spans = locate(simulation.nodes[origin.counter.machine].atlas, origin) catch _ {
    panic("simulated clocks are steady, so nothing contradicts")
  }

  List.filled_by(simulation.nodes.size, index => {
    if index != origin.counter.machine {
      return place_on(simulation.scenario.machines, index, simulation.now, spans)
    }

    place_exactly(origin.counter.run, origin.sample)
  })
}

spec fn is_taken_from(spans: Spans, index: Size, placement: Placement) -> Bool {
  every candidate in placement.candidates {
    known = spans.get(Counter { machine: index, run: candidate.run })
    (candidate.span is none) == (known is none) and is_no_wider(candidate.span, known)
  }
}

fn place_on(machines: [Machine], index: Size, now: Time, spans: Spans) -> Placement {
  require index < machines.size
  claim is_taken_from(spans, index, result)
  claim every time: Time {
    if time <= now and are_true(spans, world_of(machines), instant(time)) {
      result.is_true_of(machines[index].position(time))
    }
  } by {
    truth_is_possible(
      machines,
      index,
      now,
      spans,
      recordings(machines[index], index, now, spans),
      time,
    )
  }

  place(recordings(machines[index], index, now, spans))
}

// Whether these are the runs that have begun by `now`, with the lengths of those that are over.
spec fn are_known_by(found: [Recording], machine: Machine, now: Time) -> Bool {
  found.size <= machine.runs.size
    and are_numbered(found)
    and (every at, run in machine.runs { (at < found.size) == (run.start <= now) })
    and every at, recording in found {
      run = machine.runs[at]
      if run.end is some(end) and end <= now {
        recording.ending is :stopped(stop) and stop == sample_at(machine, run, end)
      } else {
        recording.ending is :still_recording
      }
    }
}

spec fn have_spans(found: [Recording], index: Size, spans: Spans) -> Bool {
  every recording in found {
    recording.span == spans.get(Counter { machine: index, run: recording.run })
  }
}

// The runs that a machine has begun so far. Their lengths are no secret of the simulation's, since
// anyone can read them off the machine's recordings.
fn recordings(machine: Machine, index: Size, now: Time, spans: Spans) -> List<Recording> {
  claim are_known_by(result, machine, now) and have_spans(result, index, spans)

  var found = List<Recording>()
  for at, run in machine.runs {
    invariant found.size == at

    if run.start > now { break }
    ending: Ending = if run.end is some(end) and end <= now {
      proof counts_from_start(machine, run, end)
      :stopped(machine.count(Time(end - run.start)))
    } else {
      :still_recording
    }

    span = spans.get(Counter { machine: index, run: at + 1 })
    found.push(Recording { run: at + 1, ending, span })
  }

  found
}

// No node in a simulation meets a contradiction, so `find` and the report never panic over one.
pub proof fn nothing_contradicts(simulation: Simulation, placed: Placed) {
  claim every node in simulation.nodes {
    every _, fit in node.atlas.fits { not fit.is_contradicted() }
  }

  claim if simulation.placed.has(placed) {
    locate(simulation.nodes[placed.reading.counter.machine].atlas, placed.reading) succeeds
  }

  if simulation.placed.has(placed) {
    position_is_shown(simulation.scenario.machines, placed.reading, placed.marker.time)
  }
}

// As a session goes on, no row of a marker widens, and a run that was ruled out stays out. Only a
// run that has begun since can add a row.
pub proof fn rows_never_widen(earlier: Simulation, later: Simulation, placed: Placed, index: Size) {
  spec machines = earlier.scenario.machines

  require later.follows(earlier), earlier.placed.has(placed), index < machines.size

  claim if find(earlier, placed) returns wide and find(later, placed) returns narrow {
    narrow[index].is_within(wide[index], machines[index].runs_begun_by(earlier.now))
  }

  spec origin = placed.reading
  spec old_atlas = earlier.nodes[origin.counter.machine].atlas
  spec new_atlas = later.nodes[origin.counter.machine].atlas
  chains_never_widen(old_atlas, new_atlas, origin)
  if find(earlier, placed) returns wide
      and find(later, placed) returns narrow
      and index != origin.counter.machine {
    if locate(old_atlas, origin) returns before and locate(new_atlas, origin) returns after {
      prove wide[index] == place_on(machines, index, earlier.now, before)
      prove narrow[index] == place_on(machines, index, later.now, after)
      time_only_narrows(machines, index, earlier.now, before, later.now, after)
    }
  }
}
