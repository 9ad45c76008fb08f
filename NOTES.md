# Notes

## Open questions
- **Is a loop checked if only some of its links are one-way?** It is, so long as the marker has a
  range in each of the loop's runs, since a range with one known end isn't carried. So one one-way
  link in a ring is checked. Two can leave the machines between them at `?`, and that ring isn't.

## Rules that must always hold
1. While clock speeds stay constant, the sample that a workstation was really recording when a
   marker was placed lies within the range that I'm given for it.
2. Another valid exchange never widens a range.
3. Readings from before a counter reset are never fitted together with readings from after it.
4. A range between two neighbors is no wider than their exchanges force it to be.
5. When the exchanges don't bound a position, or contradict each other, I'm told so, and I'm never
   given a guess.
6. If the clocks were steady and a log is true, every range contains the true sample, no
   contradiction is reported, and another true message never widens a range.
7. The order of a log's files and lines, and any repeats, never change the report, even if the
   session has crashes.
8. When a marker meets a contradiction I'm told so, and never given a range or "not recording" for
   another machine.
9. The rules for crashes never change the report or exit code of a log that has none, or slow it.
10. Which of the three line endings I use never changes a report.
11. A loop of links can't hide two samples of error across a marker's whole range, however long it
    is. Checking that never changes a range.

## Other rules
- In a simulation, a marker's ranges come from what its own machine has heard by the end. News
  that's still on its way doesn't count. In a log, every message counts for every marker.
- A machine is on from the instant it starts, and off from the instant it stops. A marker placed at
  a restart with no downtime is in the new run.
- A restart keeps the machine's rate and drift.
- A machine may restart more than once at one instant, if at most one of those has any downtime.
  That one comes last, and the runs in between are empty.
- A message that reaches a machine while it's off is lost. One that was sent before a restart and
  arrives after it is used, for the runs in which it was sent and received.
- A restart can add a row to an earlier marker, if the exchanges can't show which side of the
  restart it was on. The rows that it already had don't widen.
- A scenario is refused if it repeats a machine, a link or the session line, links a machine to
  itself, has a marker or a restart on a machine that's off, or has a time after the session's end.
  Markers may share a name. If a line repeats an option, the last one counts.
- A link's luck for a seed goes by its place among the link lines. To see what one more link adds,
  put it last.
- A simulation reports markers in order of time, and machines in the scenario's order.
- A bound that's over 2^48 samples from the start of a run is reported as unknown.
- Nodes don't recover from a change of speed, which the simulation never makes. If a marker reaches
  a counter whose exchanges contradict each other, or two routes disagree, a node names those
  counters and gives no range at all, since it can't tell which one was unsteady.
- A loop of links that disagrees is reported promptly, however wide the range. The complaint names
  one of its runs, which needn't be at either end of the bad link.
- A log's report has machines in order of name, by code point. Clocks has a row for each pair of
  runs with a message between them, from the earlier name, sorted by from, to and then their runs.
  Markers are sorted by machine, run, sample and name.
- In a log, a machine line with no rate says 48,000, so it clashes with one that gives another.
- A machine that a log gives no runs has one, which is still recording. If its last run has a stop,
  it's taken never to have started again.
- A run that has no stop, and isn't its machine's last, crashed. That alone leaves the exit code at
  0, and standard error empty.
- A crashed run got at least as far as its highest sample in any marker or message, sent or
  received, or 0 if it has none. Messages that `--without` ignores don't count toward that.
- Every run below a machine's highest must be named by a message, a stop or a marker. A message that
  `--without` ignores still names its runs, and a machine line names none.
- Only one of a log's mistakes is reported. A skipped run is blamed on the first line that names a
  later run, and a second rate or stop on the later line.
- A marker is surely before the end of its own run, even at that run's stop or highest sample. It's
  surely before another run's end only if its whole range is below the stop's sample, or a crashed
  run's highest. Its own machine's other runs can contradict it like any other's.
- A marker that's contradicted still counts toward its crashed run's highest sample.
- The warning that a log's last line may be cut short comes before any other message, and is given
  even if the log is then refused. A scenario gets no such warning.
- A mistake in a log is reported before an unknown name in `--without`, and lost output exits with 3
  even if there's a contradiction.

### Settled questions
The owner has confirmed these answers.
- **What exactly is a marker's position?** It's taken to be the sample that a machine's counter
  showed at the instant the marker was placed. The marker's own machine only knows that instant to
  within a sample, so even a perfect link gives a range of a few samples.
- **What does a restart lose?** Only the counter, which goes back to 0. A machine keeps its run
  number, its markers and all that it has learned, as it keeps its recordings. A machine that forgot
  its run number would need some other way to name its counters uniquely.
- **May a chain pass through a run that wasn't recording at the time?** It may. Each fit still
  holds the readings of just one run at each end, and extending a steady counter's line is sound.
- **Should a contradiction withhold every range?** It does, for a marker that reaches one of its
  counters. Exchanges can't show which counter was unsteady, so a range that came by another route
  might be wrong. The price is that one bad machine silences all that are linked to it.
- **Is a limit unknown if only an absurd speed sets it?** It's printed. In a link's first few
  messages, one end of a drift or a range may rest only on the assumption that no counter is over
  2^32 times as fast as another. That number is true but huge, and the other end is still useful.
- **Should a range with just one known end be shown?** It's `?`, and isn't carried further. So a
  ring of links that each work in one direction says "no exchanges bound it", although together they
  do. The alternative is to carry each end of a range separately.
- **May a restart make an earlier answer less sure?** It may. A row with no note can gain one, and a
  second row that's `?` until the new run has had exchanges. The node could instead remember that
  it had already ruled that run out.
- **Must all news be passed on at once?** It is, so that ranges are as narrow as they can be. With
  no drift and no jitter every exchange is news, which makes a large studio many times slower.
  Passing it on less often would cure that, but distant ranges would lag behind.
- **Must a node cope with faults that the simulation never makes?** It doesn't. It panics on an
  acknowledgment past the end of its log, since ignoring one could hide lost news.
- **What if a loop of links disagrees over only part of a marker's range?** Each time around, it
  trims a little from the range. If that soon stops, what's left is given, and the loop goes
  unreported. If it goes on, the marker is reported as contradicted, since steady clocks never do
  that and the end may be billions of turns away.
- **May a marker be in a crashed run, past that run's highest sample?** It may. The machine can have
  recorded for long after it last logged anything. Cutting a range off there, or saying "not
  recording", would break rules 1, 5 and 6, and a later message could widen the range again, against
  rule 2. So the sample only shows that a marker is before the run's end. Past it, the row keeps its
  whole range, with the note "if this run was recording", until a later run has surely begun. A
  typed-in stop still cuts it off.
- **Is a last run with no stop still recording?** It is, and its rows need no note, even past its
  highest sample. A machine that crashed and never came back needs a stop typed in.
- **Is a ring of one-way links checked?** It isn't. Its rows are `?` and the exit code is 0, even if
  a message comes back around it before it left.
- **May a slip raise a crashed run's highest sample?** It may, as when an extra digit passes for a
  slow message. Markers may then lose their note or be contradicted, and the complaint needn't name
  the line.
- **Which of several mistakes in a log is reported?** Just one, and it needn't be the earliest.
- **May some sessions take minutes?** Dozens of fully linked machines that restart often may, and so
  may a simulation whose delays are many intervals long. README.md warns of both.
