# Lining Up Sample Counters

Recording workstations count samples at slightly different speeds, so long takes slide apart.
`lineup` takes a marker that was placed on one machine, and prints the range of samples at which it
could be on each of the others. It works that out from counter readings that the machines exchange.
It can simulate a studio, or read the logs of a real session.

It's proved that, if the clocks were steady and the readings are true, the range for the run that a
machine was recording contains the true sample, and another message never widens it. Reading the
input and printing the report are only tested. [What's proved](#whats-proved) and
[What's only tested](#whats-only-tested) have the details.

Build it with `stet build`, which writes the program to tmp/main.

## Simulating a studio
The scenario in examples/studio.txt has four workstations that record for two hours. This runs its
first 65 seconds.

    $ tmp/main examples/studio.txt --until 65s
    After 65s: 533 messages sent, 464 received

    Clocks
    from   run  to     run  drift (ppm)         offset (samples)
    desk     1  booth    1  -54.014 to -33.059  -192013 to -191979
    desk     1  stage    1  +22.533 to +48.047  -960101 to -960003
    stage    -  truck    -  ?                   ?

    Marker count-in, placed on desk at 60s
    machine  true run  true sample  run    first     last  width
    desk            1      2880036    1  2880036  2880036      1
    booth           1      2687916    1  2687899  2687929     31
    stage           1      4800231    1  4800194  4800255     62
    truck         off            -    -        -        -      -  not recording

Leave out `--until` to run the whole session, and add `--seed 7` or any other number to try another
run of the network. With no file, the program reads standard input.

### Reading the report
A *run* lasts from one start of a machine to its next restart, and its counter begins at 0. Under
Clocks, the drift is how much faster `to` is than `from`, beyond what their rates explain, and the
offset is where sample 0 of `from` falls on `to`.

A marker's range includes both `first` and `last`. A marker near a restart gets a row for each run
that it could be in, with the note "if this run was recording". A `?` means that no range was found
with both a first and a last sample. That takes a route whose links have each carried messages both
ways. Each simulated machine runs a *node*, which works out the ranges and never sees the true
columns.

### Writing a scenario
A scenario has these lines, in any order. Brackets show what's optional, with its default. A word
that begins with `#` starts a comment. A line may end with LF, CRLF or a lone CR.

    session LENGTH [--interval 1s]
    machine NAME [--rate 48000] [--drift 0] [--start 0s]
    link NAME NAME [--delay 200us] [--return-delay DELAY] [--jitter 0s] [--loss 0]
    restart NAME --at TIME [--down 0s]
    marker NAME --on MACHINE --at TIME

Each end of a link pings the other once an interval. A message takes its direction's delay, plus a
random time up to the jitter, and the loss is in percent. Drift is in parts per million. Times are
written like `250us` or `1h30m`. To keep the arithmetic exact, a time is at most 100 days, a rate
at most 10,000,000 and a drift within ±500,000.

## Lining up a real session
With `--log`, the program works from the readings that real workstations logged. Its report reads
like a simulation's, without the true columns.

    $ cat examples/night.log
    machine desk
    machine booth

    # Two round trips, 90 seconds apart
    message desk 1 480000 booth 1 384034
    message booth 1 384034 desk 1 480020
    message desk 1 4800000 booth 1 4704250
    message booth 1 4704250 desk 1 4800020

    stop booth 1 5000000
    marker chorus desk 1 2400000

    $ tmp/main --log examples/night.log
    Clocks
    from   run  to    run  drift (ppm)         offset (samples)
    booth    1  desk    1  -55.090 to -44.905  95982 to 96009

    Marker chorus, placed on desk in run 1 at sample 2400000
    machine  run    first     last  width
    booth      1  2304108  2304132     25
    desk       1  2400000  2400000      1

**A clock can wander too little to be caught, and still spoil a range.** Every range assumes steady
speeds, and a report with no contradiction doesn't show that they were. Above, the booth could have
run fast and then slow between the two round trips, and the chorus could be outside its range.

### Writing a log
`--log` reads the named files, or else standard input, as one log. Its lines come in any order, and
saying something twice counts once. Names, rates, comments and line endings are as in a scenario.

    machine NAME [--rate 48000]
    message FROM RUN SAMPLE TO RUN SAMPLE
    stop MACHINE RUN SAMPLE
    marker NAME MACHINE RUN SAMPLE

A message gives the sender's counter as it left, and the receiver's as it arrived. A stop gives the
counter as that run ended. Samples go from 0 to 2^48. A machine's runs go from 1 to the highest
that's named, and some line has to name each of those below it, since a skipped number is likely a
slip. The last run is still recording unless it has a stop.

### Crashes
A workstation that crashes or loses power never logs its stop, and you needn't add one. A run that
has no stop, and isn't its machine's last, crashed. That alone leaves the exit code at 0, and
standard error empty.

**A crash can cut a log's last line short,** so that a marker at 950000 reads as 9500. If the last
line of a file or of standard input has no line ending, and isn't blank or just a comment, standard
error gives its file and line, and warns that it may be cut short. It's still used, and the report
and the exit code are what they'd be if it had an ending.

**If a machine crashed and never came back, do add a stop.** Its last run is otherwise taken to be
still recording, and later markers get ranges there with no note.

A crashed run got at least as far as its highest sample in any marker or message, sent or received.
Messages that `--without` ignores don't count toward that sample, which is 0 if nothing else does,
but they still name the run.
- A marker whose whole range is below that sample is surely before the run's end, as with a stop.
  That goes both for its rows and for contradictions.
- Past that sample, the log doesn't show when the crash came. Until a later run has surely begun, a
  marker keeps its whole range in the crashed run, with the note "if this run was recording". If you
  know where the recording really ends, a stop line cuts the range off there.

### Contradictions
When a log can't be true of steady clocks in one of these ways, the whole report is printed, and the
exit code is 4.
- No steady speeds fit a pair of runs. Its drift and offset read "contradicted", and standard error
  gives the file and line of at most three messages that can't all be true.
- A marker reaches either of those runs, or its routes or a loop of links disagree, or it's surely
  both before one run's end and in or after a later run. It's always before the end of its own run.
  Every machine but its own then reads "exchanges contradict", and standard error says why.

`--without NAME` ignores the messages to and from that machine, so that one bad clock needn't
silence the rest. You can repeat it to leave out several machines.

**A loop of links can't hide two samples across a marker's whole range.** If every position in that
range, taken round the loop with no rounding, must come back two samples or more from where it set
out, the marker is contradicted. That holds however long the loop is, and whether or not the
marker's own machine is on it. Less than two samples may pass, as may two messages that disagree by
just one. The marker has to have a range in each of the loop's runs, so a ring with a single
one-way link is checked, but a ring whose links are all one-way isn't.

**A loop of links that disagrees over only part of a marker's range can go unreported.** Each time
around, it trims a little from the range. If that soon stops, what's left is given as the range.

## Exit codes

| Code | Meaning                                                                                |
|------|----------------------------------------------------------------------------------------|
| 0    | The report was printed, and no contradiction was found.                                |
| 1    | The scenario or the log has a mistake. For a log, the message names its file and line. |
| 2    | The command line is wrong, or a file can't be read.                                    |
| 3    | Some of the output was lost.                                                           |
| 4    | The log has a contradiction. The whole report was still printed.                       |

## How long it takes
A log's time grows with the markers times the linked pairs of runs, so **dozens of fully linked
machines that restart often can take minutes.** These logs each had a million messages and 1,000
markers, and took 250 to 320 MB. The times are rough.

| Machines | Links      | Restarts of each | Time  |
|----------|------------|------------------|-------|
| 16       | all        | none             | 1 s   |
| 200      | a ring     | none             | 1 s   |
| 16       | a ring     | 50               | 2 s   |
| 16       | all        | 20               | 6 s   |
| 200      | all        | none             | 26 s  |
| 32       | all        | 20               | 29 s  |
| 64       | all        | 20               | 3 min |

Every node learns about every link, so a simulation suits a studio and not hundreds of machines.
With some drift and 2 ms of jitter, eight hours with 1,000 markers took 4 s for a row of 64
machines, 7 s for 16 that are all linked, and 4 s for a ring of 16 that each restart 50 times. One
hour for 32 that are all linked took 36 s and 50 MB. With no drift and no jitter, every exchange is
news to every node, and the row of 64 took about four minutes.

**A simulation whose delays are many intervals long can take minutes,** and a lot of memory. Ten
minutes of 8 fully linked machines, with an interval of 10 ms, a delay of 300 ms and 50 ms of
jitter, took about three minutes.

## What's proved
Every proof is about calls that return. It isn't proved that the program ends, or never panics.

**These hold for a node that's given true readings,** with any steady speeds (up to 2^32 times
apart), any offsets and any delays.
- Every range that it works out contains the true sample, over any number of links, and it never
  reports a contradiction.
- Receiving a valid message never widens or loses a range, over any number of links.

**These hold for any node,** whether or not its messages are true. It panics on one that's from its
own machine, or that acknowledges news that it never had.
- It answers every ping, and takes in every message and all of its news. For each pair of runs, it
  allows just the speeds and offsets that the messages between those two runs allow. A restart moves
  it to a run that it has never used.
- Its range on a neighbor is no wider than the messages that it has heard of force it to be.
- It gives no range if the position reaches a counter whose exchanges contradict each other, and the
  exchanges that it blames really do.
- The news that it keeps for its neighbors leaves out nothing that it knows, and each message has
  all of that news that the neighbor hasn't acknowledged.
- Working out a marker's ranges always comes to an end. It only gives up on a loop of links if no
  steady clocks could have made those exchanges.

**These hold for a simulation's rows,** before they're printed, with any scenario, seed and
`--until`.
- If a machine was recording, it has a row for that run, whose range has the true sample or is `?`.
  So "not recording" is right. A row with no note is the machine's only one, and it was recording.
- As the session goes on, no row widens, and a run that's been ruled out stays out. Only a run that
  has begun since can add a row.
- A row is no wider than its node's range, and is `?` just when the node has none.
- The simulation gives its nodes only true readings, and never meets a contradiction. That rests on
  one rule that's checked on every reading: a node has been told of each of its restarts.

Here the true sample is the simulated counter's, which is proved to count steadily from each start,
at its rate and drift (src/truth.stet).

**These hold for a true log,** once it's been read, and before its rows are printed. Its messages,
stops and markers have to be true, each marker placed before its run ended, and the clocks steady
(up to 2^32 times apart). A crashed run may have gone on for any time after its highest sample, but
a last run with no stop must really be still recording.
- No pair of runs and no marker is contradicted.
- If a machine was recording in one of the log's runs, a marker has a row for that run, whose range
  has the true sample or is `?`. A row with no note is its only one, and it was recording.
- More true messages among the same runs never widen a row, or bring back a run that was ruled out.

**These hold for any log,** whether or not it's true.
- A pair of runs allows just the speeds and offsets that its messages allow, in any order and with
  any repeats. It's contradicted just when there are none.
- The runs that count as crashed are just those with no stop that aren't their machine's last. Each
  one's sample is the highest in its markers and messages, or else 0, in any order and with any
  repeats.
- A marker is contradicted if it reaches a contradicted pair, or if the ranges from two of its
  routes have no sample in common. It also is if it was placed in one run, or its whole range is
  below that run's stop (or a crashed run's highest sample), and a later run of that machine had
  surely begun.
- A marker is only placed if there are positions, one in each range that links lead to from its own,
  that no link between them forces to be later by even 2^-60 of a sample.
- The messages that are blamed for a contradicted pair can't all be true.

**It isn't proved that every contradiction is caught,** in a log or by a node, and some aren't.
[Lining up a real session](#lining-up-a-real-session) gives the limits. A node only has ranges that
are rounded outward at each link, so there a loop could hide about a sample for each link. No
simulation makes such a loop.

## What's only tested
Tests check each of these, but no proof does.
- News reaches every node, despite lost, repeated and reordered messages, and it stops being sent
  once it's acknowledged. Nodes trust each other's acknowledgments, and no proof says that they keep
  count of them rightly.
- A node's memory and messages don't keep growing with the session, and a marker is placed quickly
  after many restarts.
- The simulation places every marker, and sends, delays and loses messages as the scenario says. One
  that delivered nothing would meet the proofs, with `?` in its rows.
- The Clocks table is right. Random studios compare each printed drift and offset with the truth.
  Only the arithmetic that rounds a drift down or up is proved.
- A marker's rows are printed rightly. Random studios compare those with the truth too.
- A whole report made with `--until` is the same whatever was going to happen next. Only the list of
  a machine's recordings is proved to leave out the starts and stops that are still to come.
- The order of a log's files and lines, and any repeats, never change its printed report.
- A log's report and its contradictions are printed rightly. Random logs compare the rows with the
  truth.
- A log's rows are narrow. Rows that were all `?` would meet the proofs about a true log.
- At most three messages are blamed, they're the pair's own, and their files and lines are the right
  ones.
- No loop hides two samples. The proof is about each link, and random rings with a known error test
  the whole way round.
- A loop that disagrees is found promptly, and a million messages are lined up in seconds, even for
  a ring of machines that restart in turn.
- A log's report goes by its crashed runs' highest samples. Random logs compare it with the report
  that typed-in stops give.
- Scenarios and logs are read rightly, with any line endings. A last line with no ending gets its
  warning, a skipped run is refused, and `--without`, the command line and the exit codes work as
  described.

## How it works
A message can't arrive before it's sent. So each one gives a point that the line relating two
counters has to pass under or over, and nothing else is assumed about delays or nominal rates. The
modules named below are in src/, and `main` is the command.

**Simulations and logs share the reasoning.** `counters` defines a reading and a message's trip.
`fit` keeps the few points that matter, using the geometry in `slopes` and `ceilings`, and `atlas`
files them by the runs that they were read in. `chain` carries a marker along every route and keeps
the overlap, in an order that `agenda` picks to save work, while `lineage` catches a loop of links
that keeps narrowing a range. `placement` matches the ranges with each machine's recordings. `lines`
splits up the input, and `tables` and `speeds` format what both reports have in common.

**A simulation** is read by `scenario`. `simulation` is the network, and `machine` is the hardware,
which `truth` describes for the proofs. Each `node` passes the news in its `logbook` on to its
neighbors. `findings` asks a node about each of its markers, and `simulation_report` prints them.

**A log** is read by `session`, and `workstation` works out how each run ended. All of its messages
go into one atlas, which `survey` asks about each marker. `loops` catches a loop whose error is lost
in rounding, with the arithmetic in `fine_ceilings`. `blame` picks the lines to name, and
`session_report` prints the result. `past` says what the proofs assume of a true log.

Each module's tests are beside it, and its longer proofs are in src/proofs/. The tests of the whole
command are in src/command/, with a file for each subject, and the scripts in test/ run the built
program. To check a change, run `stet prove --thorough` and then `stet test --thorough --scripts`.
