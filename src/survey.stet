// Works out where a real session's markers are on every machine, from all of its messages at once.
import ./atlas { Atlas }
import ./chain { Contradiction, Spans, locate }
import ./counters { Counter, Reading }
import ./placement { Overlap, Placement, Recording, find_overlap, place, place_exactly }
import ./session { Workstation }

pub type Conflict = links(Contradiction) | runs(machine: Size, Overlap)

pub type Finding =
  | placed(List<Placement>)  // one for each machine
  | contradicted(Conflict)

pub fn survey(machines: [Workstation], atlas: Atlas, origin: Reading) -> Finding {
  spans = locate(atlas, origin) catch why { return :contradicted(:links(why)) }
  var placements = List<Placement>()
  for index, machine in machines {
    found = recordings(machine, index, spans)
    if find_overlap(found) is some(overlap) { return :contradicted(:runs(index, overlap)) }
    is_own = index == origin.counter.machine
    placements.push(
      if is_own { place_exactly(origin.counter.run, origin.sample) } else { place(found) }
    )
  }

  :placed(placements)
}

fn recordings(machine: Workstation, index: Size, spans: Spans) -> List<Recording> {
  List.filled_by(machine.stops.size, at => {
    span = spans.get(Counter { machine: index, run: at + 1 })
    Recording { run: at + 1, stopped_at: machine.stops[at], span }
  })
}
