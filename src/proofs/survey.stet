part of survey

// Whether the run had ended by that instant.
spec fn Past.is_over(self, counter: Counter, instant: Instant) -> Bool {
  @ends.get(counter) is some(end) and end.ticks <= instant.ticks
}

spec fn Past.has_begun(self, counter: Counter, instant: Instant) -> Bool {
  is_at_least(@world.motion(counter).line, instant.ticks, 0)
}

// What a true span says about whether its run had begun or was over.
spec fn Past.is_told_by(
  self,
  span: Span,
  counter: Counter,
  stop: Sample?,
  instant: Instant,
) -> Bool {
  (if @has_begun(counter, instant) { span.last >= 0 } else { span.first < 0 })
    and if stop is some(sample) {
      if @is_over(counter, instant) { span.last >= sample } else { span.first <= sample }
    }
}

proof fn truth_is_placed(
  past: Past,
  machine: Workstation,
  index: Size,
  crashes: Crashes,
  spans: Spans,
  instant: Instant,
) {
  require past.has_stops(machine, index), are_true(spans, past.world, instant)
  claim not is_in_two_runs(machine, index, crashes, spans)
  claim past.bears_out(
    place(recordings(machine, index, crashes, spans)),
    machine.stops.size,
    index,
    instant,
  )

  spec found = recordings(machine, index, crashes, spans)
  prove every at, recording in found {
    counter = Counter { machine: index, run: at + 1 }
    if recording.span is some(span) { past.is_told_by(span, counter, machine.stops[at], instant) }
  }

  // A run only begins once those before it are over.
  prove every later in 0..found.size {
    every earlier in 0..later {
      if past.has_begun(Counter { machine: index, run: later + 1 }, instant) {
        past.is_over(Counter { machine: index, run: earlier + 1 }, instant)
      }
    }
  }

  // So the true sample is among those that `place` is proved to keep.
  prove every at in 0..found.size {
    every sample: Sample {
      counter = Counter { machine: index, run: at + 1 }
      if past.is_recording(counter, instant)
          and past.world.shows(Reading { counter, sample }, instant) {
        is_possible(found, at, sample)
      }
    }
  } by {
    spec counter = Counter { machine: index, run: at + 1 }

    if past.is_recording(counter, instant) {
      prove every later in at + 1..found.size {
        if found[later].span is some(span) { span.first < 0 }
      }
    }
  }

  certainty_has_a_run(found)
}

proof fn narrower_spans_narrow_rows(
  past: Past,
  machine: Workstation,
  index: Size,
  origin: Reading,
  before: Spans,
  after: Spans,
) {
  require past.has_stops(machine, index), are_within(after, before)
  claim place_on(machine, index, Crashes(), origin, after)
    .is_within(place_on(machine, index, Crashes(), origin, before), machine.stops.size)

  placements_never_widen(
    recordings(machine, index, Crashes(), before),
    recordings(machine, index, Crashes(), after),
  )
}
