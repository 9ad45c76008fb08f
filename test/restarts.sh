#!/bin/sh
# Runs the built program on studios whose machines restart in turn, so that each marker has a great
# many routes to each run. Each takes a few seconds.
set -eu
. "$(dirname "$0")/helpers.sh"

# Writes a true log of eight hours, with 1,000 markers. Its arguments are awk's settings:
#   n         how many machines there are, in a ring
#   runs      how many times each one crashes
#   messages  how many messages they send
#   reach     how far around the ring a machine's other links go, if it has any
#   speeds    how many times as fast the machines count, in turn, although none declares its rate
#   shuffle   a step that's taken around the ring from one restart to the next, if it isn't 1
ring() {
  awk "$@" '
    function below(limit) { seed = seed * 16807 % 2147483647; return seed % limit }
    function at(m, time) {
      time += m * (shuffle ? shuffle : 1) % n * period / n
      speed = kinds ? speed_of[m % kinds + 1] : 1
      return sprintf("m%d %d %d", m, time / period + 1, time % period * (1 + m * 1e-6) * speed)
    }
    BEGIN {
      seed = 1; period = 1382400000 / runs; step = 1382000000 / messages
      kinds = split(speeds, speed_of, ",")
      for (m = 0; m < n; m++) print "machine m" m
      for (i = 0; i < messages; i++) {
        hop = reach && below(2) ? reach : 1
        from = below(n); to = (from + (below(2) ? hop : n - hop)) % n
        print "message", at(from, i * step), at(to, i * step + 10 + below(100))
      }
      for (i = 0; i < 1000; i++) print "marker k", at(i % n, i * 1382000)
    }'
}

# Runs the program, which has to succeed in good time. $1 is its report's checksum, which is from a
# slow search that took each route as it came.
expect_report() {
  expected=$1
  shift
  expect_exit 0 timeout 30 "$PROGRAM" "$@"
  sum=$(cksum < out | cut -d ' ' -f 1)
  [ "$sum" = "$expected" ] || { echo "$*: expected checksum $expected, but got $sum"; exit 1; }
}

ring -v n=16 -v runs=50 -v messages=1000000 > crashes
expect_report 2281319745 --log crashes

awk 'BEGIN {
  print "session 8h"
  for (m = 0; m < 16; m++) {
    print "machine m" m, "--drift", m
    print "link m" m, "m" (m + 1) % 16, "--jitter 2ms"
    for (r = 1; r <= 50; r++) print "restart m" m, "--at", r * 576 - m * 36 "s"
  }
  for (i = 0; i < 1000; i++) print "marker k --on m" i % 16, "--at", i * 28 "s"
}' > simulated
expect_report 1107991512 simulated

# The time mustn't depend on the studio's shape, or on its machines counting at one speed.
ring -v n=4 -v runs=200 -v messages=200000 > small
expect_report 352604036 --log small

ring -v n=64 -v runs=20 -v messages=500000 > large
expect_report 1715051460 --log large

ring -v n=16 -v runs=50 -v messages=300000 -v speeds=1,4,0.91875,2,0.125 > mixed
expect_report 2267503603 --log mixed

ring -v n=16 -v runs=50 -v messages=300000 -v reach=5 -v shuffle=7 > tangled
expect_report 1795948093 --log tangled
