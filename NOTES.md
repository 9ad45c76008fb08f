# Notes

## Open questions
There are none.

## Rules that must always hold
1. If the clocks were steady and the readings are true, a marker's range contains the sample that
   the workstation was really recording, and no contradiction is reported.
2. Another valid exchange, or another true message in a log, never widens a range.
3. Readings from before a counter reset are never fitted together with readings from after it.
4. A range between two neighbors is no wider than their exchanges force it to be.
5. When the exchanges don't bound a position, or contradict each other, the report says so and never
   guesses. A marker that meets a contradiction gets neither a range nor "not recording" for any
   other machine.
6. The order of a log's files and lines, and any repeats, never change the report, even if the
   session has crashes.
7. The choice among the three line endings never changes a report.
8. A loop of links can't hide two samples of error across a marker's whole range, however long it
   is. A loop is checked if the marker has a range in each of its runs, even if it has one-way
   links. The check never changes a range.

## Other rules
These are the rules that neither SPEC.md nor README.md gives.

### Ranges
- A marker's position is the sample that a machine's counter showed at the instant the marker was
  placed. Its own machine only knows that instant to within a sample, so even a perfect link gives a
  range of a few samples.
- A chain of links may pass through a run that wasn't recording at the time.
- A range with just one known end is `?`, and isn't carried further. So two one-way links in a ring
  can leave the machines between them at `?`, although together the links bound them.
- A bound that's over 2^48 samples from the start of a run is reported as unknown.
- One end of a drift or a range is printed even if it rests only on the assumption that no counter
  is over 2^32 times as fast as another.

### Contradictions
- If a marker reaches a counter whose exchanges contradict each other, or two routes disagree, those
  counters are named and no range is given, even by another route. Exchanges can't show which
  counter was unsteady.
- Nodes don't recover from a change of speed, which the simulation never makes.
- A loop of links that disagrees is reported promptly, however wide the range. So is one that
  disagrees over only part of the range, if it goes on trimming it. The complaint names one of the
  loop's runs, which needn't be at either end of the bad link.
- A marker is surely before the end of its own run, even at that run's stop or highest sample, so
  its own machine's later runs can contradict it. It's surely before another run's stop only if its
  whole range is below the stop's sample.

### Simulations
- A marker's ranges come from what its own machine has heard by the end. A node passes on all of its
  news at once, but news that's still on its way doesn't count.
- A machine is on from the instant it starts, and off from the instant it stops. A marker placed at
  a restart with no downtime is in the new run.
- A restart loses only the counter. The machine keeps its rate, its drift, its count of runs, its
  markers and all that it has learned.
- A machine may restart more than once at one instant, if at most one of those has any downtime.
  That one comes last, and the runs in between are empty.
- A message that reaches a machine while it's off is lost. One that was sent before a restart and
  arrives after it is used, for the runs in which it was sent and received.
- A restart can make an earlier marker less sure, if the exchanges can't show which side of the
  restart it was on. Its row can gain a note, and it can gain a row that's `?` until the new run has
  had exchanges. The rows that it already had don't widen.
- A scenario is refused if it repeats a machine, a link or the session line, links a machine to
  itself, has a marker or a restart on a machine that's off, or has a time after the session's end.
  Markers may share a name. If a line repeats an option, the last one counts.
- A link's luck for a seed goes by its place among the link lines. To see what one more link adds,
  put it last.
- The report has markers in order of time, and machines in the scenario's order.

### Logs
- Every message counts for every marker.
- The report has machines in order of name, by code point. Clocks has a row for each pair of runs
  with a message between them, from the earlier name, sorted by from, to and then their runs.
  Markers are sorted by machine, run, sample and name.
- A machine line with no rate says 48,000, so it clashes with one that gives another.
- A machine line names no run. A machine that the log gives no runs has one, which is still
  recording. A machine whose last run has a stop is taken never to have started again.
- A slip can raise a crashed run's highest sample, as when an extra digit passes for a slow message.
  Even a marker that's contradicted counts toward that sample. Other markers may then lose their
  note or be contradicted, and the complaint needn't name the line.
- Only one of a log's mistakes is reported, and it needn't be the earliest. A skipped run is blamed
  on the first line that names a later run, and a second rate or stop on the later line.
- The warning that a last line may be cut short comes before any other message, and is given even if
  the log is then refused. A scenario gets no such warning.
- A mistake in a log is reported before an unknown name in `--without`, and lost output exits with 3
  even if there's a contradiction.
