// Works out where a real session's markers are on every machine, from all of its messages at once.
part proofs/survey

import ./atlas { Atlas, more_trips_refine, true_trips_fit }
import ./chain { Contradiction, Spans, are_true, are_within, chains_never_widen, locate }
import ./counters { Counter, Instant, Reading, Trip }
import ./fit { Sample, Span }
import ./loops { check_loops }
import ./past { Past }
import ./placement {
  Ending, Overlap, Placement, Recording, certainty_has_a_run, find_overlap, is_possible, place,
  place_exactly, placements_never_widen,
}
import ./workstation { Marker, Workstation, ending_of, measure_crashes }

pub type Conflict = links(Contradiction) | runs(machine: Size, Overlap)

pub type Finding =
  | placed(List<Placement>)  // one for each machine
  | contradicted(Conflict)

pub fn survey(machines: [Workstation], atlas: Atlas, origin: Reading) -> Finding {
  // A marker is placed just when its routes and loops meet no contradiction, and no machine is in
  // two runs.
  claim (result is :placed(_))
    == (locate(atlas, origin) returns spans
      and check_loops(atlas, spans, origin.counter) succeeds
      and every index, machine in machines { not is_in_two_runs(machine, index, origin, spans) })

  // A marker is never placed once a later run of its own machine had surely begun.
  claim if result is :placed(_) and locate(atlas, origin) returns spans {
    every index, machine in machines {
      every at in 0..machine.endings.size {
        if index == origin.counter.machine and 1 <= origin.counter.run <= at {
          if spans.get(Counter { machine: index, run: at + 1 }) is some(span) { span.first < 0 }
        }
      }
    }
  } by {
    if result is :placed(_)
        and locate(atlas, origin) returns spans
        and machines.get(origin.counter.machine) is some(own) {
      prove overlap_on(own, origin.counter.machine, origin, spans) is none
    }
  }

  // If all that it's given is true, it meets none, and is right about where each machine was.
  claim every past: Past {
    every instant: Instant {
      if past.has_all_ends(machines)
          and atlas.is_true_of(past.world)
          and past.had_marker(origin, instant) {
        result is :placed(placements) and past.bears_all_out(placements, machines, origin, instant)
      }
    }
  }

  spans = locate(atlas, origin) catch why { return :contradicted(:links(why)) }
  if first_overlap(machines, origin, spans) is some(conflict) { return :contradicted(conflict) }

  _ = check_loops(atlas, spans, origin.counter) catch why { return :contradicted(:links(why)) }
  :placed(List.filled_by(machines.size, index => place_on(machines[index], index, origin, spans)))
}

// Whether the spans are surely both before one run's end, and in or after a later run.
spec fn is_in_two_runs(machine: Workstation, index: Size, origin: Reading, spans: Spans) -> Bool {
  any later in 0..machine.endings.size {
    any earlier in 0..later {
      counter = Counter { machine: index, run: earlier + 1 }
      spans.get(Counter { machine: index, run: later + 1 }) is some(span)
        and span.first >= 0
        and (counter == origin.counter or is_before_end(machine, counter, spans))
    }
  }
}

spec fn is_before_end(machine: Workstation, counter: Counter, spans: Spans) -> Bool {
  if machine.endings[counter.run - 1] is :stopped(end) | :crashed(end) {
    spans.get(counter) is some(span) and span.last < end
  }
}

fn first_overlap(machines: [Workstation], origin: Reading, spans: Spans) -> Conflict? {
  claim (result is none)
    == every index, machine in machines { not is_in_two_runs(machine, index, origin, spans) }

  claim every past: Past {
    every instant: Instant {
      if past.has_all_ends(machines)
          and past.had_marker(origin, instant)
          and are_true(spans, past.world, instant) {
        result is none
      }
    }
  } by {
    if past.has_all_ends(machines)
        and past.had_marker(origin, instant)
        and are_true(spans, past.world, instant) {
      prove every index, machine in machines {
        not is_in_two_runs(machine, index, origin, spans)
      } by {
        truth_is_in_one_run(past, machine, index, origin, spans, instant)
      }
    }
  }

  for index, machine in machines {
    if overlap_on(machine, index, origin, spans) is some(overlap) { return :runs(index, overlap) }
  }

  none
}

fn overlap_on(machine: Workstation, index: Size, origin: Reading, spans: Spans) -> Overlap? {
  claim (result is not none) == is_in_two_runs(machine, index, origin, spans)
  claim every at in 0..machine.endings.size {
    if result is none and index == origin.counter.machine and 1 <= origin.counter.run <= at {
      if spans.get(Counter { machine: index, run: at + 1 }) is some(span) { span.first < 0 }
    }
  } by {
    if 1 <= origin.counter.run <= at {
      prove recordings(machine, index, spans)[origin.counter.run - 1].run == origin.counter.run
    }
  }

  own_run: Size? = if index == origin.counter.machine { origin.counter.run } else { none }
  find_overlap(recordings(machine, index, spans), own_run)
}

fn place_on(machine: Workstation, index: Size, origin: Reading, spans: Spans) -> Placement {
  claim every past: Past {
    every instant: Instant {
      if index != origin.counter.machine
          and past.has_ends(machine, index)
          and are_true(spans, past.world, instant) {
        past.bears_out(result, machine.endings.size, index, instant)
      }
    }
  } by {
    truth_is_placed(past, machine, index, spans, instant)
  }

  if index == origin.counter.machine { return place_exactly(origin.counter.run, origin.sample) }
  place(recordings(machine, index, spans))
}

fn recordings(machine: Workstation, index: Size, spans: Spans) -> List<Recording> {
  claim result.size == machine.endings.size
  claim every at, recording in result {
    counter = Counter { machine: index, run: at + 1 }
    recording.run == at + 1
      and recording.ending == machine.endings[at]
      and recording.span == spans.get(counter)
  }

  List.filled_by(machine.endings.size, at => {
    counter = Counter { machine: index, run: at + 1 }
    Recording { run: at + 1, ending: machine.endings[at], span: spans.get(counter) }
  })
}

// A true log has no contradiction, and is right about where each machine was at every marker.
pub proof fn true_logs_are_right(
  past: Past,
  machines: [Workstation],
  trips: [Trip],
  markers: [Marker],
  origin: Reading,
  instant: Instant,
) {
  require past.is_logged_by(machines, trips, markers), past.had_marker(origin, instant)

  claim if Atlas.of(trips) returns atlas
      and survey(measure_crashes(machines, trips, markers), atlas, origin) returns finding {
    finding is :placed(placements) and past.bears_all_out(placements, machines, origin, instant)
  }

  true_trips_fit(past.world, trips)
  measured_crashes_are_true(past, machines, trips, markers)
}

// More true messages never widen a row, or bring back a run that was ruled out.
pub proof fn more_messages_never_widen(
  past: Past,
  machines: [Workstation],
  fewer: [Trip],
  more: [Trip],
  markers: [Marker],
  origin: Reading,
  index: Size,
) {
  require past.is_logged_by(machines, more, markers), every trip in fewer { more.has(trip) }
  require index < machines.size

  claim if Atlas.of(fewer) returns earlier
      and Atlas.of(more) returns later
      and survey(measure_crashes(machines, fewer, markers), earlier, origin) returns :placed(wide)
      and survey(measure_crashes(machines, more, markers), later, origin) returns :placed(narrow) {
    narrow[index].is_within(wide[index], machines[index].endings.size)
  }

  if Atlas.of(fewer) returns earlier and Atlas.of(more) returns later {
    more_trips_refine(past.world, fewer, more)
    chains_never_widen(earlier, later, origin)
    if locate(earlier, origin) returns before and locate(later, origin) returns after {
      more_trips_narrow_rows(machines, fewer, more, markers, index, origin, before, after)
    }
  }
}
