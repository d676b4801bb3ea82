#!/bin/sh
# Cuts two hours of a 1 kHz sensor into 1,200 trials. One line in 2,000 has lost its first digit,
# which mustn't make each trial read the whole log.
set -eu

mkdir session
awk 'BEGIN {
  for (n = 0; n < 7200000; n++) {
    printf "%s%07d000,0.12,9.81,0.33\n", (n % 2000 == 1000 ? "80000" : "180000"), n
  }
}' > session/w.log
awk 'BEGIN {
  print "c clock w 0 1800000000000000"
  for (n = 0; n < 1200; n++) {
    print "s" n, "start", "t" n, n * 6 "000000"
    print "e" n, "stop", "t" n, n * 6 + 5 "000000"
  }
}' > session/markers.txt

# It takes a few seconds of CPU time, and over 150 if the garbled times defeat the index.
ulimit -t 40
"$PROGRAM" session out --sensor w --once > printed
test "$(grep -c ': cut, complete$' printed)" = 1200
test "$(cat out/trials/*/w.csv | wc -l)" = 5997600
