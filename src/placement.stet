// Decides which of a machine's runs a marker could be in.
//
// A fit extends a run's counter forever in both directions, so a marker gets a span in runs that
// hadn't begun or were already over. Comparing the span with the recording rules those out.
import ./counters { Position }
import ./fit { Sample, Span }

pub type Count = Sample where it >= 0

// What's known of where a run ended.
pub type Ending =
  | still_recording
  | stopped(Count)
  | crashed(reached: Count)  // It got at least this far, and may have gone any way beyond.

// One run of a machine, and what's known of the marker's position on its counter.
pub data Recording {
  run: Size,
  ending: Ending,
  span: Span?,  // none if no chain of exchanges bounds it
}

pub data Candidate { run: Size, span: Span? }

pub data Placement {
  candidates: List<Candidate>,
  is_certain: Bool,  // whether the machine was surely recording, in the one candidate
}

fn Recording.had_surely_begun(self) -> Bool { @span is some(span) and span.first >= 0 }

fn Recording.had_surely_not_stopped(self) -> Bool {
  match @ending {
    :still_recording => true
    :stopped(reached) | :crashed(reached) => @span is some(span) and span.last < reached
  }
}

// Two runs of one machine. The marker is surely before the earlier one's end, and yet surely in or
// after the later one.
pub data Overlap { earlier: Size, later: Size }

// `own_run` is the run that the marker was placed in, if this is its own machine. That run hadn't
// ended yet, however soon afterward it did.
pub fn find_overlap(recordings: [Recording], own_run: Size? = none) -> Overlap? {
  claim (result is not none) == any later in 0..recordings.size {
    any earlier in 0..later {
      recordings[later].had_surely_begun()
        and (recordings[earlier].run == own_run or recordings[earlier].had_surely_not_stopped())
    }
  }

  earlier = try recordings.find_where(
    recording => recording.run == own_run or recording.had_surely_not_stopped()
  )
  later = try recordings.find_last_where(recording => recording.had_surely_begun())
  if earlier >= later { return none }
  Overlap { earlier: recordings[earlier].run, later: recordings[later].run }
}

// The part of the span that may have been recorded, if there is one.
fn Recording.candidate(self) -> Candidate? {
  span = @span else return Candidate { run: @run, span: none }
  last = if @ending is :stopped(stop) { stop } else { max(span.last, 0) }
  recorded = try span.overlap(Span { first: 0, last })
  Candidate { run: @run, span: recorded }
}

pub spec fn admits(span: Span?, sample: Int) -> Bool {
  if span is some(known) { known.first <= sample <= known.last }
}

// Whether it fits the spans that all of these runs were over.
spec fn may_have_stopped(recordings: [Recording]) -> Bool {
  every recording in recordings {
    match recording.ending {
      :still_recording => false
      :stopped(reached) | :crashed(reached) => if recording.span is some(span) {
        span.last >= reached
      }
    }
  }
}

// Whether it fits the spans that none of these runs had begun.
spec fn may_not_have_begun(recordings: [Recording]) -> Bool {
  every recording in recordings {
    if recording.span is some(span) { span.first < 0 }
  }
}

// Whether it fits the spans that the machine was at `sample` of this recording.
pub spec fn is_possible(recordings: [Recording], at: Int, sample: Int) -> Bool {
  recording = recordings[at]
  sample >= 0
    and (if recording.ending is :stopped(stop) { sample <= stop })
    and admits(recording.span, sample)
    and may_have_stopped(recordings[..at])
    and may_not_have_begun(recordings[at + 1..])
}

// Whether it fits the spans that the machine was off, with `done` of its runs behind it.
pub spec fn may_be_off(recordings: [Recording], done: Int) -> Bool {
  may_have_stopped(recordings[..done]) and may_not_have_begun(recordings[done..])
}

// Whether the candidate is this recording's, has only possible samples, and is only unknown if the
// recording's span is.
spec fn is_possible_throughout(candidate: Candidate, recordings: [Recording], at: Int) -> Bool {
  candidate.run == recordings[at].run and match candidate.span {
    some(span) => recordings[at].span is not none
      and is_possible(recordings, at, span.first)
      and is_possible(recordings, at, span.last)
    none => recordings[at].span is none and is_possible(recordings, at, 0)
  }
}

pub spec fn are_numbered(recordings: [Recording]) -> Bool {
  every at, recording in recordings { recording.run == at + 1 }
}

spec fn are_in_order(candidates: [Candidate]) -> Bool {
  every at, later in candidates {
    every before in 0..at { candidates[before].run < later.run }
  }
}

// `recordings` are one machine's, in order of time.
pub fn place(recordings: [Recording]) -> Placement {
  // No possible position is left out.
  claim every at in 0..recordings.size {
    every sample: Sample {
      if is_possible(recordings, at, sample) {
        any candidate in result.candidates {
          candidate.run == recordings[at].run and admits(candidate.span, sample)
        }
      }
    }
  }

  // Nothing else is offered.
  claim every candidate in result.candidates {
    any at in 0..recordings.size { is_possible_throughout(candidate, recordings, at) }
  }

  // A run has at most one candidate.
  claim if are_numbered(recordings) { are_in_order(result.candidates) }

  // It's certain just when there's one candidate, and the machine can't have been off.
  claim result.is_certain
    == (result.candidates.size == 1
      and every done in 0..=recordings.size { not may_be_off(recordings, done) })

  earliest = recordings.find_last_where(recording => recording.had_surely_begun())
  latest = recordings.find_where(recording => recording.had_surely_not_stopped())
  var candidates = List<Candidate>()
  for at, recording in recordings {
    invariant if earliest is some(only) and latest == only {
      candidates.size == if at > only { 1 } else { 0 }
    }

    invariant every candidate in candidates {
      any index in 0..at { is_possible_throughout(candidate, recordings, index) }
    }

    if at < (earliest else at) or at > (latest else at) { continue }
    if recording.candidate() is some(candidate) { candidates.push(candidate) }
  }

  Placement { candidates, is_certain: earliest is not none and earliest == latest }
}

// The machine that a marker was placed on knows just where it is.
pub fn place_exactly(run: Size, sample: Sample) -> Placement {
  span = Span { first: sample, last: sample }
  Placement { candidates: [Candidate { run, span }], is_certain: true }
}

// Whether it's right about a machine that was really at `truth`, which is none if it was off. So a
// machine with no candidates was off, and one that's certain was recording in its one candidate.
pub spec fn Placement.is_true_of(self, truth: Position?) -> Bool {
  position = truth else return not @is_certain
  (not @is_certain or @candidates.size == 1) and any candidate in @candidates {
    candidate.run == position.run and admits(candidate.span, position.sample)
  }
}

// An unknown span is wider than any other.
pub spec fn is_no_wider(narrow: Span?, wide: Span?) -> Bool {
  if wide is some(limit) { narrow is some(span) and span.is_within(limit) }
}

// Whether each candidate in the first `runs` runs was already one, and its span is no wider.
pub spec fn Placement.is_within(self, earlier: Placement, runs: Int) -> Bool {
  every candidate in @candidates {
    if candidate.run <= runs {
      any wide in earlier.candidates {
        wide.run == candidate.run and is_no_wider(candidate.span, wide.span)
      }
    }
  }
}

// Whether `later` is what time can make of `earlier`: spans narrow, a crashed run turns out to have
// got further, the last run may end, and more may begin.
pub spec fn follow(later: [Recording], earlier: [Recording]) -> Bool {
  are_numbered(earlier)
    and are_numbered(later)
    and earlier.size <= later.size
    and every at, before in earlier {
      is_no_wider(later[at].span, before.span) and match before.ending {
        :still_recording => at == earlier.size - 1
        :stopped(_) => later[at].ending == before.ending
        :crashed(reached) => later[at].ending is :crashed(further) and further >= reached
      }
    }
}

// A machine that's certain to be recording has a run that had surely begun and not stopped.
pub proof fn certainty_has_a_run(recordings: [Recording]) {
  claim if place(recordings).is_certain {
    any recording in recordings {
      recording.had_surely_begun() and recording.had_surely_not_stopped()
    }
  }
}

pub proof fn placements_never_widen(earlier: [Recording], later: [Recording]) {
  require follow(later, earlier)
  claim place(later).is_within(place(earlier), earlier.size)

  // `place` offers just the possible positions, and knowing more makes no new one possible.
  prove every at in 0..earlier.size {
    every sample: Sample {
      if is_possible(later, at, sample) { is_possible(earlier, at, sample) }
    }
  }
}
