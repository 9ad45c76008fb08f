#!/bin/sh
# Runs the built program on logs of a million messages and 1,000 markers. Each takes about a second.
set -eu
. "$(dirname "$0")/helpers.sh"

# Lines up a log, which has to exit with $2 in good time.
line_up() {
  expect_exit "$2" timeout 60 "$PROGRAM" --log "$1"
}

# Eight hours on 16 machines that are all linked. Machine m runs 10m parts per million fast, and a
# marker is named for its time, in true samples.
awk 'BEGIN {
  for (m = 0; m < 16; m++) print "machine m" m
  for (i = 0; i < 1000000; i++) {
    from = i % 16; to = (from + 1 + int(i / 16) % 15) % 16
    left = i * 1382; arrived = left + 10 + int(rand() * 100)
    printf "message m%d 1 %.0f m%d 1 %.0f\n",
      from, left + int(left * from / 100000), to, arrived + int(arrived * to / 100000)
  }
  for (i = 1; i <= 1000; i++) {
    time = i * 1380001
    printf "marker %.0f m%d 1 %.0f\n", time, i % 16, time + int(time * (i % 16) / 100000)
  }
}' > day
line_up day 0
awk '
  /^Marker/ { time = $2 + 0; next }
  !time || NF == 0 || $1 == "machine" { next }
  { truth = time + int(time * substr($1, 2) / 100000); rows++ }
  NF != 5 || truth < $3 || truth > $4 || $5 > 40 { print "bad row: " $0; bad = 1 }
  END { exit bad || rows != 16000 }
' out

mv out in_order
sort -r day > by_sender
line_up by_sender 0
cmp in_order out

# The same machines, with no drift, all lose power 19 times and start again at once. The last marker
# of each run is after all of its messages, so it may or may not be in that run of the others.
awk 'BEGIN {
  run = 69100000
  for (m = 0; m < 16; m++) print "machine m" m
  for (i = 0; i < 1000000; i++) {
    from = i % 16; to = (from + 1 + int(i / 16) % 15) % 16
    left = i * 1382 % run; arrived = left + 10 + int(rand() * 100); r = int(i * 1382 / run) + 1
    printf "message m%d %d %d m%d %d %d\n", from, r, left, to, r, arrived
  }
  for (i = 0; i < 1000; i++) {
    printf "marker k m%d %d %d\n", i % 16, int(i / 50) + 1, (i % 50 + 1) * 1382000 - 500
  }
}' > crashes

true_ranges() {
  awk '
    /^Marker/ { run = $8; sample = $11; next }
    $2 == run && $3 != "?" && $3 <= sample && sample <= $4 { print $1, $2, $3, $4 }
  ' out
}

line_up crashes 0
expect_count err '' 0
true_ranges > crashed
expect_count crashed '^m' 16000

# No range reaches a true stop, so logging those changes none of them.
for m in $(seq 0 15); do
  for r in $(seq 1 19); do echo "stop m$m $r 69100000"; done
done | cat crashes - > stops
line_up stops 0
true_ranges | cmp crashed -

# The delay falls and rises smoothly, from a least of $1, so that every message counts.
curve() {
  awk -v least="$1" 'BEGIN {
    print "machine a\nmachine b"
    for (i = 0; i < 500000; i++) {
      left = i * 1e8; arrived = left + (i - 250000) ^ 2 + least
      printf "message a 1 %.0f b 1 %.0f\nmessage b 1 %.0f a 1 %.0f\n", left, arrived, left, arrived
    }
    for (i = 0; i < 1000; i++) printf "marker k%d a 1 %.0f\n", i, i * 5e10
  }' > curve
}

curve 100000000000
line_up curve 0
expect_count out '^b  *1  *[0-9]' 1000

curve -1000
line_up curve 4
expect_count out 'exchanges contradict' 1000
expect_count err 'true: curve line [0-9]*\(, curve line [0-9]*\)\{1,2\}$' 1

# One of the links among 16 machines is four samples out, and every marker's range is billions wide.
awk 'BEGIN {
  print "machine van"
  for (time = 0; time <= 1e10; time += 1e10) {
    for (a = 0; a < 16; a++) {
      print "machine m" a
      for (b = 0; b < 16; b++) {
        sent = time + 4 * (a == 1 && b == 0); received = time + 4 * (a == 0 && b == 1)
        if (a != b) printf "message m%d 1 %.0f m%d 1 %.0f\n", a, sent, b, received
      }
    }
    printf "message m2 1 %.0f van 1 %.0f\n", time, time + 2e9
    printf "message van 1 %.0f m2 1 %.0f\n", time + 2e9, time + 4e9
  }
  for (i = 0; i < 1000; i++) printf "marker k%d van 1 %.0f\n", i, 5e9 + i
}' > loop
line_up loop 4
expect_count out 'exchanges contradict' 16000
expect_count err 'a loop of links' 1000

# In a ring of 16 drifting machines, one link is $1 samples out. Half of the markers are on the ring,
# and half on a van that gives them ranges millions wide.
ring() {
  awk -v out="$1" 'BEGIN {
    print "machine van"
    for (m = 0; m < 16; m++) {
      print "machine m" m; n = (m + 1) % 16
      for (i = 0; i < 31250; i++) {
        time = 1e6 + i * 30000.618
        x = int(time * (1 + m * 7.3e-6)); y = int(time * (1 + n * 7.3e-6)) + (n == 0 ? out : 0)
        printf "message m%d 1 %d m%d 1 %d\nmessage m%d 1 %d m%d 1 %d\n", m, x, n, y, n, y, m, x
      }
    }
    for (time = 0; time <= 1e9; time += 1e9) {
      printf "message m0 1 %d van 1 %d\n", time, time + 1e7
      printf "message van 1 %d m0 1 %d\n", time + 1e7, time + 2e7
    }
    for (i = 0; i < 1000; i++) printf "marker k %s 1 %d\n", i % 2 ? "van" : "m" i % 16, 1e8 + i * 7e5
  }' > ring
}

ring 0
line_up ring 0
ring 3
line_up ring 4
expect_count out 'exchanges contradict' 16000
