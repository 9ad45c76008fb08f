fn between(first: Sample, last: Sample) -> Span { Span { first, last } }

// The first run stopped at sample 1000, and the second is still going.
fn in_two_runs(first: Span?, second: Span?) -> Placement {
  place([
    Recording { run: 1, ending: :stopped(1000), span: first },
    Recording { run: 2, ending: :still_recording, span: second },
  ])
}

fn surely(run: Size, span: Span) -> Placement {
  Placement { candidates: [Candidate { run, span }], is_certain: true }
}

fn perhaps(candidates: [(Size, Span?)]) -> Placement {
  Placement {
    candidates: candidates.map(((run, span)) => Candidate { run, span }),
    is_certain: false,
  }
}

test "a span inside one recording rules out the others, even unknown ones" {
  expect in_two_runs(between(0, 999), none) == surely(1, between(0, 999))
  expect in_two_runs(none, between(0, 5000)) == surely(2, between(0, 5000))
}

test "a marker near a restart may be in either run" {
  expect in_two_runs(between(990, 1010), between(-15, 5))
    == perhaps([(1, between(990, 1000)), (2, between(0, 5))])
}

test "the machine may have stopped during its last sample" {
  expect in_two_runs(between(990, 1000), none) == perhaps([(1, between(990, 1000)), (2, none)])
}

test "a marker between the runs, or before them, is in neither" {
  expect in_two_runs(between(1001, 1010), between(-15, -1)) == perhaps([])
  expect in_two_runs(between(-9, -1), none) == perhaps([])
  expect place([]) == perhaps([])
}

test "a run that nothing reaches can't be ruled out" {
  expect in_two_runs(none, none) == perhaps([(1, none), (2, none)])
  expect in_two_runs(between(2000, 2010), none) == perhaps([(2, none)])
}

fn overlap_in(first: Span?, second: Span?, third: Span?) -> Overlap? {
  find_overlap([
    Recording { run: 1, ending: :stopped(1000), span: first },
    Recording { run: 2, ending: :stopped(1000), span: second },
    Recording { run: 3, ending: :still_recording, span: third },
  ])
}

test overlap_in {
  between(5, 999), between(0, 5), none       => Overlap { earlier: 1, later: 2 }
  between(5, 1000), between(0, 5), none      => none
  between(5, 999), between(-1, 5), none      => none
  between(5, 999), none, between(0, 5)       => Overlap { earlier: 1, later: 3 }
  between(-9, -5), between(2000, 2005), none => Overlap { earlier: 1, later: 2 }
  none, between(0, 5), between(0, 5)         => Overlap { earlier: 2, later: 3 }
  none, none, between(0, 5)                  => none
}

// The first run crashed at or after sample 1000, and the second is still going.
fn around_a_crash(first: Span?, second: Span?) -> List<Recording> {
  [
    Recording { run: 1, ending: :crashed(1000), span: first },
    Recording { run: 2, ending: :still_recording, span: second },
  ]
}

test "a marker is surely before a crash just if it's below what the run reached" {
  expect place(around_a_crash(between(0, 999), none)) == surely(1, between(0, 999))
  expect place(around_a_crash(between(0, 1000), none))
    == perhaps([(1, between(0, 1000)), (2, none)])
  expect find_overlap(around_a_crash(between(0, 999), between(0, 5)))
    == Overlap { earlier: 1, later: 2 }
  expect find_overlap(around_a_crash(between(0, 1000), between(0, 5))) is none
}

test "a marker is surely before the end of its own run, even past what that run reached" {
  recordings = around_a_crash(between(2000, 2000), between(0, 5))
  expect find_overlap(recordings, own_run: 1) == Overlap { earlier: 1, later: 2 }
  expect find_overlap(recordings, own_run: 2) is none
}

test "a crashed run may have gone on recording, until a later run has surely begun" {
  span = each(between(990, 1010), between(5000, 5020))
  expect place(around_a_crash(span, between(-30, -10))) == perhaps([(1, span)])
  expect place(around_a_crash(span, between(-1, 5))) == perhaps([(1, span), (2, between(0, 5))])
  expect place(around_a_crash(span, between(0, 5))) == surely(2, between(0, 5))
}
