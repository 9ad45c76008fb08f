part of survey

// A counter that's in a span has passed each position below it, and none above it.
proof fn span_shows_position(world: World, counter: Counter, span: Span, instant: Instant) {
  require world.is_in(counter, span, instant)

  spec has_begun = is_at_least(world.motion(counter).line, instant.ticks, 0)
  claim if span.first >= 0 { has_begun }
  claim if span.last < 0 { not has_begun }
}

// A counter's samples come in order of time.
proof fn spans_follow_time(
  world: World,
  counter: Counter,
  a: Span,
  at: Instant,
  b: Span,
  other: Instant,
) {
  claim if world.is_in(counter, a, at)
      and world.is_in(counter, b, other)
      and at.ticks <= other.ticks {
    a.first <= b.last
  }

  spec line = world.motion(counter).line
  prove if at.ticks <= other.ticks { line.slope.rise * at.ticks <= line.slope.rise * other.ticks }
}

// Whether the run had ended by that instant.
spec fn Past.is_over(self, counter: Counter, instant: Instant) -> Bool {
  @ends.get(counter) is some(end) and end.ticks <= instant.ticks
}

spec fn Past.has_begun(self, counter: Counter, instant: Instant) -> Bool {
  is_at_least(@world.motion(counter).line, instant.ticks, 0)
}

proof fn runs_take_turns(
  past: Past,
  machine: Workstation,
  index: Size,
  instant: Instant,
  earlier: Size,
  later: Size,
) {
  require past.has_stops(machine, index), earlier < later < machine.stops.size
  claim if past.has_begun(Counter { machine: index, run: later + 1 }, instant) {
    past.is_over(Counter { machine: index, run: earlier + 1 }, instant)
  }

  spec line = past.world.motion(Counter { machine: index, run: later + 1 }).line
  if past.ends.get(Counter { machine: index, run: earlier + 1 }) is some(end) {
    prove line.is_at_most(end.ticks, 0)
    prove if instant.ticks < end.ticks {
      line.slope.rise * instant.ticks < line.slope.rise * end.ticks
    }
  }
}

// What a true span says about whether its run had begun or was over.
spec fn Past.is_told_by(
  self,
  span: Span,
  counter: Counter,
  stop: Sample?,
  instant: Instant,
) -> Bool {
  (if @has_begun(counter, instant) { span.last >= 0 } else { span.first < 0 })
    and if stop is some(sample) {
      if @is_over(counter, instant) { span.last >= sample } else { span.first <= sample }
    }
}

proof fn true_span_tells(
  past: Past,
  machine: Workstation,
  index: Size,
  at: Size,
  span: Span,
  instant: Instant,
) {
  require past.has_stops(machine, index), at < machine.stops.size

  spec counter = Counter { machine: index, run: at + 1 }
  claim if past.world.is_in(counter, span, instant) {
    past.is_told_by(span, counter, machine.stops[at], instant)
  }

  if past.world.is_in(counter, span, instant) {
    span_shows_position(past.world, counter, span, instant)
    if machine.stops[at] is some(stop) and past.ends.get(counter) is some(end) {
      spans_follow_time(past.world, counter, span, instant, Span { first: stop, last: stop }, end)
      spans_follow_time(past.world, counter, Span { first: stop, last: stop }, end, span, instant)
    }
  }
}

proof fn truth_is_placed(
  past: Past,
  machine: Workstation,
  index: Size,
  spans: Spans,
  instant: Instant,
) {
  require past.has_stops(machine, index), are_true(spans, past.world, instant)
  claim not is_in_two_runs(machine, index, spans)
  claim past.bears_out(place(recordings(machine, index, spans)), machine.stops.size, index, instant)

  spec found = recordings(machine, index, spans)
  prove every at, recording in found {
    counter = Counter { machine: index, run: at + 1 }
    if recording.span is some(span) {
      past.is_told_by(span, counter, recording.stopped_at, instant)
    }
  } by {
    if recording.span is some(span) { true_span_tells(past, machine, index, at, span, instant) }
  }

  prove every later in 0..found.size {
    every earlier in 0..later {
      if past.has_begun(Counter { machine: index, run: later + 1 }, instant) {
        past.is_over(Counter { machine: index, run: earlier + 1 }, instant)
      }
    }
  } by {
    runs_take_turns(past, machine, index, instant, earlier, later)
  }

  prove every at in 0..found.size {
    every sample: Sample {
      counter = Counter { machine: index, run: at + 1 }
      if past.is_recording(counter, instant)
          and past.world.shows(Reading { counter, sample }, instant) {
        is_possible(found, at, sample)
      }
    }
  } by {
    spec counter = Counter { machine: index, run: at + 1 }
    spec exact = Span { first: sample, last: sample }
    true_span_tells(past, machine, index, at, exact, instant)
    if found[at].span is some(span) {
      spans_follow_time(past.world, counter, span, instant, exact, instant)
      spans_follow_time(past.world, counter, exact, instant, span, instant)
    }

    if past.is_recording(counter, instant) {
      prove every later in at + 1..found.size {
        if found[later].span is some(span) { span.first < 0 }
      } by {
        runs_take_turns(past, machine, index, instant, at, later)
      }

      prove every earlier in 0..at {
        found[earlier].stopped_at is some(stop)
          and if found[earlier].span is some(span) { span.last >= stop }
      } by {
        runs_take_turns(past, machine, index, instant, earlier, at)
      }
    }
  }

  certainty_has_a_run(found)
}

proof fn narrower_spans_narrow_rows(
  past: Past,
  machine: Workstation,
  index: Size,
  origin: Reading,
  before: Spans,
  after: Spans,
) {
  require past.has_stops(machine, index), are_within(after, before)
  claim place_on(machine, index, origin, after)
    .is_within(place_on(machine, index, origin, before), machine.stops.size)

  placements_never_widen(recordings(machine, index, before), recordings(machine, index, after))
}
