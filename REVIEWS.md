# Reviews

## 2027-01-07, after crashes were accepted
I found no wrong range from a true log, and no panic. I found four lesser bugs, which are below.

### What I tried
- 6,000 random logs with crashes, stops, mixed rates and markers at a run's edge, against a truth
  worked out separately. Each was also shuffled with repeats, halved, run with `--without`, and
  given slips. Rows, drifts, offsets and the blamed lines were right, and no range widened.
- 3,000 random logs with loops that disagree, and wide ranges. None hung, or depended on its order.
- Logs that were cut short, empty, given twice or piped from the report, odd names and numbers,
  CRLF, runs and samples at their limits, a full disk, and a few scenarios at the limits of each
  option.
- A million messages with 1,000 markers, on 4 to 200 machines, with up to 1,000 restarts each.

### Bugs, worst first
**1. A long loop that disagrees by a dozen samples goes unreported.** In this ring of 16 drifting
machines, one link's readings of m0 are 12 samples out, all through the session.

    awk 'BEGIN { for (m = 0; m < 16; m++) {
      print "machine m" m; n = (m + 1) % 16
      for (i = 0; i < 2000; i++) {
        t = 1e6 + i * 480000.618
        x = int(t * (1 + m * 7.3e-6)); y = int(t * (1 + n * 7.3e-6)) + (n == 0 ? 12 : 0)
        printf "message m%d 1 %d m%d 1 %d\nmessage m%d 1 %d m%d 1 %d\n", m, x, n, y, n, y, m, x
      } }
      print "marker k m0 1 500000000" }' | tmp/main --log

- Right: "exchanges contradict", and exit code 4. NOTES.md says that a loop that disagrees by a few
  samples is reported, and so does rule 5. In exact fractions, the ring takes m0's 500000000 back to
  at least 500000011 on m0, so no steady clocks fit. It isn't the settled case of a loop that
  disagrees over only part of a range.
- Seen: exit code 0, and a range with no note for every machine. m15 gets 500054737 to 500054739,
  and its true sample is 500054750. It goes unreported up to 16 samples out, and is reported at 17.

**2. Logs of large studios take minutes.** The ticket for `--log` asks for seconds for a million
messages with 1,000 markers, and NOTES.md says that a loop is reported promptly. README.md does warn
that the time grows with the linked pairs of runs, but it quotes 1 to 2 s for up to 200 machines.
These were timed with up to three running at once, on four cores.
- The last log in test/logs.sh, with 200 in place of each 16, has 81,005 lines. It took 164 s to
  report its loop, and 15 s with the four-sample slip taken out. With 128 machines it took 47 s.
- This true log of 64 linked machines, which each crash 20 times, took 181 s. With `n=32` it took
  33 s. A million messages among 200 linked machines that never restart took 23 s.

      awk -v n=64 '
        function at(m, t) {
          t += m * P / n; return sprintf("m%d %d %d", m, t / P + 1, t % P * (1 + m * 1e-6)) }
        BEGIN { P = 1382400000 / 20
          for (m = 0; m < n; m++) print "machine m" m
          for (i = 0; i < 1e6; i++) { a = int(rand() * n); b = (a + 1 + int(rand() * (n - 1))) % n
            print "message", at(a, i * 1382), at(b, i * 1382 + 10 + rand() * 100) }
          for (i = 0; i < 1000; i++) print "marker k", at(i % n, i * 1382000) }' | tmp/main --log

**3. Two messages that only just contradict each other are accepted.**

    machine a
    machine b
    message a 1 100 b 1 200
    message b 1 201 a 1 99
    marker x a 1 100

- Right: "contradicted", and exit code 4. The second message left b after the first had arrived, and
  yet it reached a before the first had left. No speeds fit that.
- Seen: exit code 0, and a range on b that starts at 201. With 202 in place of 201, it's reported.

**4. The mistake that's reported isn't always a log's first,** as NOTES.md says it is. For the lines
`machine a`, `marker x a 3 1`, `stop a 1 5` and `stop a 1 6`, the right answer is line 2, which
skips run 2. The program names line 4. A malformed line also goes ahead of an earlier undeclared
machine.

### For the owner to decide
These follow the ticket or the notes, but could hurt a user. The first three start from this log.

    machine desk
    machine booth
    message desk 1 100000 booth 1 100010
    message booth 1 100010 desk 1 100020
    message desk 1 900000 booth 1 900010
    message booth 1 900010 desk 1 900020

- **A machine that crashes and never comes back reads as surely recording.** Add `marker late desk 1
  2000000`. The booth gets 1999958 to 2000042 with no note, though it last logged anything at
  900010. Should a range past a last run's highest sample have the note too?
- **A marker with the wrong run number gets a range, if that run crashed.** Add the lines below. The
  marker is in the booth's run 1, at a time when run 2 had surely begun. It gets 1999958 to 2000042
  on the desk, with exit code 0, because it's that run's highest sample and so not *below* it. Add
  the true `marker good desk 1 1800000`, and that one is contradicted, while `slip` keeps its range.
  Should a marker count as surely before the end of its own run?

      message desk 1 1500000 booth 2 20010
      message booth 2 20010 desk 1 1500020
      message desk 1 3000000 booth 2 1520010
      message booth 2 1520010 desk 1 3000020
      marker slip booth 1 2000000

- **A last line that a crash cut short is believed.** `marker w booth 1 9500` with no newline, cut
  from 950000, is placed at 9500 with exit code 0. A cut message is usually contradicted, but after
  just one round trip it moved a marker from about 500000 to "10010 to 54051", also with exit code
  0. Should a last line with no newline get a warning?
- **A ring of one-way links is never checked.** One whose message comes back 500 samples before it
  left gives `?` and exit code 0. No range is wrong, but nothing says that the log can't be true.

On the open question in NOTES.md, I agree with the program. Cutting a range off at a crashed run's
highest sample would lose the true sample.

## 2027-01-07, again, mostly of simulations and running time
I found no wrong range and no panic. I found two more ways to wait minutes, and one lesser bug. The
program hasn't changed since the review above, so its four bugs still stand.

### What I tried
- 6,000 random scenarios, with extreme rates, drifts and seeds, delays longer than the interval,
  losses up to 100%, empty runs, and markers a microsecond from a restart. Rows, true columns,
  drifts and offsets agreed with a truth worked out separately. Neither a later `--until` nor one
  more link widened a row.
- The build from before crashes were accepted, on those scenarios and on 5,000 random logs with all
  of their stops, some with slips or `--without`. It gave the same reports, and for logs the same
  errors and exit codes. On a million messages, the two builds' times were within the noise.
- Odd times, numbers, names and line endings, a tail of NULs, files reached by links and pipes, odd
  file names, 5,000 files at once, and closed standard streams.
- Time and memory for rows, stars, rings and fully linked studios, with many restarts, machines that
  stay off, slow links, 100 days, and up to 100,000 markers. Up to three ran at once, on four cores.

### Bugs, worst first
**1. A ring of machines that restart in turn takes minutes, even if it's small.** This true log has
16 machines, each linked only to its two neighbors, and each crashing about 50 times.

    awk -v n=16 -v runs=50 '
      function at(m, t) {
        t += m * P / n; return sprintf("m%d %d %d", m, t / P + 1, t % P * (1 + m * 1e-6)) }
      BEGIN { P = 1382400000 / runs
        for (m = 0; m < n; m++) print "machine m" m
        for (i = 0; i < 1e6; i++) { a = int(rand() * n); b = (a + (rand() < 0.5 ? 1 : n - 1)) % n
          print "message", at(a, i * 1382), at(b, i * 1382 + 10 + rand() * 100) }
        for (i = 0; i < 1000; i++) print "marker k", at(i % n, i * 1382000) }' | tmp/main --log

- Right: seconds, as the ticket for `--log` asks of a million messages with 1,000 markers. README.md
  says that the time grows with the markers times the linked pairs of runs. By that it should take
  about 2 s, since 16 fully linked machines with 4,905 pairs took 6 s. So it isn't bug 2 above,
  whose logs have far more pairs.
- Seen: 78 s, and twice the restarts take four or five times as long.

  | `n` | `runs` | Pairs of runs | Time  |
  |-----|--------|---------------|-------|
  | 16  | 20     | 654           | 9 s   |
  | 16  | 50     | 1,614         | 78 s  |
  | 16  | 100    | 3,214         | 380 s |
  | 64  | 20     | 2,622         | 110 s |
  | 4   | 200    | 1,602         | 55 s  |

- Simulations do it too, though README.md lists as tested that a marker is placed quickly after many
  restarts. This took 68 s, against 4 s with no markers and 11 s without the link from m15 to m0.

      awk 'BEGIN { print "session 8h"
        for (m = 0; m < 16; m++) { print "machine m" m, "--drift", m
          print "link m" m, "m" (m + 1) % 16, "--jitter 2ms"
          for (r = 1; r <= 50; r++) print "restart m" m, "--at", r * 576 - m * 36 "s" }
        for (i = 0; i < 1000; i++) print "marker k --on m" i % 16, "--at", i * 28 "s" }' | tmp/main

**2. A simulation takes minutes if its links' delay is many intervals long.** These are ten minutes
of eight machines that ping quickly, over links as slow as a satellite's.

    awk -v delay=300ms 'BEGIN { print "session 10m --interval 10ms"
      for (a = 0; a < 8; a++) { print "machine m" a, "--drift", a * 7.3
        for (b = 0; b < a; b++) print "link m" a, "m" b, "--delay", delay, "--jitter 50ms" }
      print "marker k --on m0 --at 5m" }' | tmp/main

- Right: seconds. With `delay=200us` it sends the same 6.7 million messages, and takes 3.5 s. The
  slow case that README.md and NOTES.md accept has no drift and no jitter, and this has both.
- Seen: 247 s, or 30 s with `delay=50ms`. Memory grows too. Eight hours of eight fully linked
  machines, with the usual interval and `--delay 10m --jitter 10m`, had taken 3.2 GB when I stopped
  it at 100 s. With `--jitter 2ms` alone, it takes 1 s and 14 MB.

**3. A log file whose lines end in a lone CR is silently ignored, if it begins with a comment.**
Such files are rare now. Here, base.log is the six-line log under "For the owner to decide" above.

    printf '# booth\rmarker cough booth 1 500000\r' | tmp/main --log base.log -

- Right: the marker is placed, or the file is refused with exit code 1, as one is that has several
  such lines and no comment.
- Seen: exit code 0, nothing on standard error, and a report without the marker.

### For the owner to decide
**One extra digit in a message can move a crash, and no line is named.** This follows the ticket.
Add these lines to base.log. The first has 5000100 for 500010, which passes for a slow message, and
so becomes the crashed run's highest sample.

    message desk 1 500000 booth 1 5000100
    message desk 1 1500000 booth 2 20010
    message booth 2 20010 desk 1 1500020
    message desk 1 3000000 booth 2 1520010
    message booth 2 1520010 desk 1 3000020
    marker gap desk 1 1200000
    marker late desk 1 2000000

`gap` loses its note "if this run was recording", and reads as surely in the booth's run 1. `late`
is contradicted, as "before the crash of run 1 of booth, and yet in or after its run 2", which
leaves you to search the files for that run's highest sample. Should that complaint give the file
and line of the sample?
