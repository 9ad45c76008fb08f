part of findings

// What the machine was really doing at `time` is among the things that its recordings allow.
proof fn truth_is_possible(
  machines: [Machine],
  index: Size,
  now: Time,
  spans: Spans,
  found: [Recording],
  time: Time,
) {
  require index < machines.size

  spec machine = machines[index]

  require time <= now, are_true(spans, world_of(machines), instant(time))
  require are_known_by(found, machine, now), have_spans(found, index, spans)

  claim match machine.position(time) {
    some(truth) => truth.run <= found.size and is_possible(found, truth.run - 1, truth.sample)
    none => any done in 0..=found.size { may_be_off(found, done) }
  }

  // Each run's true sample is in its span, and shows whether that run had begun or stopped.
  prove every at, recording in found {
    run = machine.runs[at]
    sample = sample_at(machine, run, time)
    admits(recording.span, sample)
      and (sample >= 0) == (run.start <= time)
      and if run.end is some(end) and end <= time {
        recording.ending is :stopped(stop) and sample >= stop
      } else {
        if recording.ending is :stopped(stop) { sample <= stop }
      }
  } by {
    spec run = machine.runs[at]
    counts_from_start(machine, run, time)
    if recording.span is some(span) {
      is_in_world(machines, Counter { machine: index, run: recording.run }, span, time)
    }

    if run.end is some(end) { counts_forward(machine, run, time, end) }
  }

  if machine.position(time) is none { prove may_be_off(found, machine.runs_begun_by(time)) }
}

// Later recordings, with narrower spans, give a placement that's no wider.
proof fn time_only_narrows(
  machines: [Machine],
  index: Size,
  then: Time,
  before: Spans,
  now: Time,
  after: Spans,
) {
  require index < machines.size, then <= now, are_within(after, before)
  claim place_on(machines, index, now, after)
    .is_within(place_on(machines, index, then, before), machines[index].runs_begun_by(then))

  spec machine = machines[index]
  spec wide = recordings(machine, index, then, before)
  spec narrow = recordings(machine, index, now, after)
  placements_never_widen(wide, narrow)
}
