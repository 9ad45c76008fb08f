// Asks the node that placed a marker where that marker is on every machine.
import ./chain { Spans, locate }
import ./counters { Counter }
import ./fit { Span }
import ./machine { Time }
import ./placement { Candidate, Placement, Recording, place }
import ./simulation { Placed, Simulation }

// Returns a Placement for each machine, in the scenario's order.
pub fn find(simulation: Simulation, placed: Placed) -> List<Placement> {
  origin = placed.reading
  spans = locate(simulation.nodes[origin.counter.machine].atlas, origin) catch _ {
    panic("simulated clocks are steady, so nothing contradicts")
  }

  List.filled_by(simulation.nodes.size, machine => {
    if machine != origin.counter.machine { return place(recordings(simulation, machine, spans)) }
    span = Span { first: origin.sample, last: origin.sample }
    Placement { candidates: [Candidate { run: origin.counter.run, span }], is_certain: true }
  })
}

// The runs that a machine has begun so far. Their lengths are no secret of the simulation's, since
// anyone can read them off the machine's recordings.
fn recordings(simulation: Simulation, index: Size, spans: Spans) -> List<Recording> {
  machine = simulation.scenario.machines[index]
  var found = List<Recording>()
  for at, run in machine.runs {
    if run.start > simulation.now { break }
    stopped_at: Int? = if run.end is some(end) and end <= simulation.now {
      machine.count(Time(end - run.start))
    } else {
      none
    }

    span = spans.get(Counter { machine: index, run: at + 1 })
    found.push(Recording { run: at + 1, stopped_at, span })
  }

  found
}
