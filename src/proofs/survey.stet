part of survey

// What a true span says about whether its run had begun or was over.
spec fn is_told_by(
  past: Past,
  span: Span,
  counter: Counter,
  ending: Ending,
  instant: Instant,
) -> Bool {
  (if past.has_begun(counter, instant) { span.last >= 0 } else { span.first < 0 })
    and match ending {
      :still_recording => not past.is_over(counter, instant)
      :stopped(stop) => if past.is_over(counter, instant) {
        span.last >= stop
      } else {
        span.first <= stop
      }
      :crashed(reached) => if past.is_over(counter, instant) { span.last >= reached }
    }
}

proof fn runs_are_told(
  past: Past,
  machine: Workstation,
  index: Size,
  spans: Spans,
  instant: Instant,
) {
  spec found = recordings(machine, index, spans)

  require past.has_ends(machine, index), are_true(spans, past.world, instant)

  claim every at, recording in found {
    counter = Counter { machine: index, run: at + 1 }
    if recording.span is some(span) { is_told_by(past, span, counter, recording.ending, instant) }
  }

  // A run only begins once those before it are over.
  claim every later in 0..found.size {
    every earlier in 0..later {
      if past.has_begun(Counter { machine: index, run: later + 1 }, instant) {
        past.is_over(Counter { machine: index, run: earlier + 1 }, instant)
      }
    }
  }
}

proof fn truth_is_in_one_run(
  past: Past,
  machine: Workstation,
  index: Size,
  origin: Reading,
  spans: Spans,
  instant: Instant,
) {
  require past.has_ends(machine, index), are_true(spans, past.world, instant)
  require past.had_marker(origin, instant)
  claim not is_in_two_runs(machine, index, origin, spans)

  runs_are_told(past, machine, index, spans, instant)
}

proof fn truth_is_placed(
  past: Past,
  machine: Workstation,
  index: Size,
  spans: Spans,
  instant: Instant,
) {
  require past.has_ends(machine, index), are_true(spans, past.world, instant)
  claim past.bears_out(
    place(recordings(machine, index, spans)),
    machine.endings.size,
    index,
    instant,
  )

  spec found = recordings(machine, index, spans)
  runs_are_told(past, machine, index, spans, instant)

  // So the true sample is among those that `place` is proved to keep.
  prove every at in 0..found.size {
    every sample: Sample {
      counter = Counter { machine: index, run: at + 1 }
      if past.is_recording(counter, instant)
          and past.world.shows(Reading { counter, sample }, instant) {
        is_possible(found, at, sample)
      }
    }
  } by {
    spec counter = Counter { machine: index, run: at + 1 }

    if past.is_recording(counter, instant) {
      prove every later in at + 1..found.size {
        if found[later].span is some(span) { span.first < 0 }
      }
    }
  }

  certainty_has_a_run(found)
}

proof fn measured_crashes_are_true(
  past: Past,
  machines: [Workstation],
  trips: [Trip],
  markers: [Marker],
) {
  require past.is_logged_by(machines, trips, markers)
  claim past.has_all_ends(measure_crashes(machines, trips, markers))
}

// More trips can only raise a crashed run's highest sample, which rules more out.
proof fn more_trips_narrow_rows(
  machines: [Workstation],
  fewer: [Trip],
  more: [Trip],
  markers: [Marker],
  index: Size,
  origin: Reading,
  before: Spans,
  after: Spans,
) {
  require index < machines.size, are_within(after, before), every trip in fewer { more.has(trip) }

  spec lower = measure_crashes(machines, fewer, markers)
  spec higher = measure_crashes(machines, more, markers)

  claim place_on(higher[index], index, origin, after)
    .is_within(place_on(lower[index], index, origin, before), machines[index].endings.size)

  // Whatever raised a crashed run's sample among the fewer trips is among the others too.
  prove every at, ending in lower[index].endings {
    if ending is :crashed(reached) {
      higher[index].endings[at] is :crashed(further) and further >= reached
    }
  } by {
    prove ending_of(lower, Counter { machine: index, run: at + 1 }) == ending
  }

  placements_never_widen(
    recordings(lower[index], index, before),
    recordings(higher[index], index, after),
  )
}
