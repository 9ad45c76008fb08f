// Decides which of a machine's runs a marker could be in.
//
// A fit extends a run's counter forever in both directions, so a marker gets a span in runs that
// hadn't begun or were already over. Comparing the span with the recording rules those out.
import ./fit { Sample, Span }

pub type Count = Sample where it >= 0

// One run of a machine, and what's known of the marker's position on its counter.
pub data Recording {
  run: Size,
  stopped_at: Count?,  // none while it's still recording
  span: Span?,         // none if no chain of exchanges bounds it
}

pub data Candidate { run: Size, span: Span? }

pub data Placement {
  candidates: List<Candidate>,
  is_certain: Bool,  // whether the machine was surely recording, in the one candidate
}

fn Recording.had_surely_begun(self) -> Bool { @span is some(span) and span.first >= 0 }

fn Recording.had_surely_not_stopped(self) -> Bool {
  stopped_at = @stopped_at else return true
  @span is some(span) and span.last < stopped_at
}

// The part of the span that was recorded, if any of it was.
fn Recording.candidate(self) -> Candidate? {
  span = @span else return Candidate { run: @run, span: none }
  recorded = try span.overlap(Span { first: 0, last: @stopped_at else max(span.last, 0) })
  Candidate { run: @run, span: recorded }
}

spec fn admits(span: Span?, sample: Int) -> Bool {
  if span is some(known) { known.first <= sample <= known.last }
}

// Whether it fits the spans that the machine was at `sample` of this recording, so that the earlier
// ones had stopped and the later ones hadn't begun.
spec fn is_possible(recordings: [Recording], at: Int, sample: Int) -> Bool {
  recording = recordings[at]
  0 <= sample <= (recording.stopped_at else sample)
    and admits(recording.span, sample)
    and (every earlier in recordings[..at] {
      earlier.stopped_at is some(stop) and if earlier.span is some(span) { span.last >= stop }
    })
    and every later in recordings[at + 1..] {
      if later.span is some(span) { span.first < 0 }
    }
}

// `recordings` are one machine's, in order of time.
pub fn place(recordings: [Recording]) -> Placement {
  // No possible position is left out.
  claim every at in 0..recordings.size {
    every sample: Sample {
      if is_possible(recordings, at, sample) {
        any candidate in result.candidates {
          candidate.run == recordings[at].run and admits(candidate.span, sample)
        }
      }
    }
  }

  earliest = recordings.find_last_where(recording => recording.had_surely_begun())
  latest = recordings.find_where(recording => recording.had_surely_not_stopped())
  var candidates = List<Candidate>()
  for at, recording in recordings {
    if at < (earliest else at) or at > (latest else at) { continue }
    if recording.candidate() is some(candidate) { candidates.push(candidate) }
  }

  Placement { candidates, is_certain: earliest is not none and earliest == latest }
}
