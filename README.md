# Lining Up Sample Counters

Recording workstations count samples at slightly different speeds, so long takes slide apart.
`lineup` simulates a studio whose machines exchange counter readings, and prints the range of
samples at which each marker could be on every machine, beside the true sample.

## Running it
Build it with `stet build`, which writes tmp/main. Then:

    tmp/main examples/studio.txt
    tmp/main examples/studio.txt --until 65s --seed 7

`--until` stops early, to show what was known by then, and `--seed` picks another run of the
network. With no file, it reads standard input. It exits with 1 for a mistake in the scenario, 2 for
a bad command line or a file that can't be read, and 3 if output was lost.

A scenario has these lines, in any order. Brackets show what's optional, with its default. A word
that begins with `#` starts a comment.

    session LENGTH [--interval 1s]
    machine NAME [--rate 48000] [--drift 0] [--start 0s]
    link NAME NAME [--delay 200us] [--return-delay DELAY] [--jitter 0s] [--loss 0]
    restart NAME --at TIME [--down 0s]
    marker NAME --on MACHINE --at TIME

Each end of a link pings the other once an interval. A message takes its direction's delay, plus a
random time up to the jitter, and the loss is in percent. Drift is in parts per million. Times are
written like `250us` or `1h30m`. To keep the arithmetic exact, a time is at most 100 days, a rate
at most 10,000,000 and a drift within ±500,000.

## Reading the report
This is part of the first command's output.

    Clocks
    from   run  to     run  drift (ppm)         offset (samples)
    desk     1  booth    1  -43.629 to -43.372  -192003 to -191984
    desk     1  booth    2  -43.583 to -43.405  -145435515 to -145435470

    Marker count-in, placed on desk at 60s
    machine  true run  true sample  run    first     last  width
    desk            1      2880036    1  2880036  2880036      1
    booth           1      2687916    1  2687908  2687926     19
    stage           1      4800231    1  4800196  4800254     59
    truck         off            -    -        -        -      -  not recording

A *run* lasts from one start of a machine to its next restart, and its counter begins at 0. Under
Clocks, the drift is how much faster `to` is than `from`, beyond what their rates explain, and the
offset is where sample 0 of `from` falls on `to`. A marker's range includes both `first` and `last`.
A marker near a restart gets a row for each run that it could be in, with the note "if this run was
recording". A `?` means that the exchanges set no bound. The nodes never see the true columns.

## How it works
A message can't arrive before it's sent. So each one gives a point that the line relating two
counters has to pass under or over, and nothing else is assumed about delays or nominal rates. A
node keeps the few points that matter (src/fit.stet), filed by the runs that they were read in
(src/atlas.stet), and passes new ones on to its neighbors (src/node.stet). It carries a marker along
every route, and keeps the overlap (src/chain.stet). src/simulation.stet is the network.

Every node learns about every link, so it suits a studio and not hundreds of machines. Eight hours
with 1,000 markers took 12 s for a row of 64 machines, and 21 s for 16 that are all linked. One hour
for 32 that are all linked took a minute and 300 MB.

## What's proved
These hold for any steady speeds (up to 2^32 times apart), any offsets and any delays, provided
that the nodes are given their counters' true readings. They're about calls that return.
- Every range that a node works out contains the true sample, over any number of links, and its
  routes never disagree.
- Receiving a valid message never widens or loses a range, over any number of links.
- A restart moves a node to a counter that it has never used, and a pair of readings changes only
  the fits between the two runs that they came from.
- A fit allows exactly the lines that its messages allow. Once they've gone both ways, its range for
  one link is the narrowest that covers those lines. If they contradict each other, it gives none.
- Choosing among a machine's runs never leaves out a possible position.

## What's only tested
- That news reaches every node, despite lost, repeated and reordered messages.
- That "not recording" and a row with no note are right, and that a run that's been ruled out stays
  out. Random studios are compared with the truth for these, and again for the first two rules above.
- Matching a node's ranges with each machine's recordings (src/findings.stet).
- Reading scenarios, the simulated counters and network, the drift in ppm, and printing the report.
