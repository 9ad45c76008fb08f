#!/bin/sh
# Runs the built program on large sessions, and checks that every true sample is in its range.
set -eu
. "$(dirname "$0")/helpers.sh"

# Reads a report, which has to have $1 ranges of at most $2 samples, each holding the true sample.
check_ranges() {
  awk -v expected="$1" -v widest="$2" '
    /^Marker/ { in_markers = 1; next }
    !in_markers || NF == 0 || $1 == "machine" { next }
    NF != 7 || $2 != $4 || $3 < $5 || $3 > $6 || $7 > widest { print "bad row: " $0; bad = 1 }
    { rows++ }
    END { if (rows != expected) print rows " rows"; exit bad || rows != expected }
  '
}

# A working day on a ring of 12 machines, each of which restarts. The furthest is 6 links away, and
# a link's quickest round trip is about 20 samples.
{
  echo 'session 8h'
  for i in $(seq 0 11); do
    echo "machine m$i --drift $((i * 13 - 70)).25"
    echo "link m$i m$(((i + 1) % 12)) --jitter 2ms --loss 1"
    echo "restart m$i --at $((i * 37 + 20))m"
  done
  for i in $(seq 1 400); do echo "marker k$i --on m$((i % 12)) --at $((i * 60 + 30))s"; done
} > day
expect_exit 0 "$PROGRAM" day
check_ranges 4800 200 < out

# The longest session, on the fastest and the slowest counters. The slow one ticks every 2 seconds,
# which is 30 million of a fast one's samples, and chaining through it costs a few such ticks.
cat > extremes <<'END'
session 2400h --interval 1m
machine fast --rate 10000000 --drift 500000
machine slow --rate 1 --drift -500000
machine far --rate 10000000 --drift 499999.999
link fast slow --jitter 1s
link slow far --jitter 1s
marker early --on fast --at 1h
marker last --on far --at 2400h
END
expect_exit 0 "$PROGRAM" extremes
check_ranges 6 150000000 < out

# With no drift and no jitter, every exchange is news, and one machine is off for nearly all of it.
# This takes about a second.
cat > quiet <<'END'
session 24h
machine desk
machine booth
machine stage
machine late --start 23h
link desk booth
link booth stage
link desk late
marker last --on late --at 23h30m
END
expect_exit 0 timeout 30 "$PROGRAM" quiet
check_ranges 4 100 < out

# Two machines restart in turn 1,000 times, so a late marker is 1,000 fits away from the first run.
# This takes about a second.
{
  printf 'session 8h\nmachine m0\nmachine m1 --drift 20\nlink m0 m1 --jitter 2ms\n'
  for i in $(seq 1 1000); do
    echo "restart m$((i % 2)) --at $((i * 28))s"
    echo "marker k$i --on m0 --at $((i * 28 + 14))s"
  done
} > restarts
expect_exit 0 timeout 30 "$PROGRAM" restarts
check_ranges 2000 200 < out
