#!/bin/sh
# Cuts an hour of three 1 kHz sensors, in 1,080 rotated logs, into 600 trials. It runs with few file
# descriptors, to show that logs aren't kept open.
set -eu

mkdir session
for sensor in wrist ankle hip; do
  awk -v sensor=$sensor 'BEGIN {
    for (part = 0; part < 360; part++) {
      file = "session/" sensor ".log." part
      for (n = part * 10000; n < part * 10000 + 10000; n++) print n "000,0.125,-9.810,0.031" > file
      close(file)
    }
    print "3600000000,0,0,0" > ("session/" sensor ".log")
    for (second = 0; second <= 3600; second++) {
      print sensor second, "clock", sensor, second "000000", second "000000" >> "session/markers.txt"
    }
  }'
done
awk 'BEGIN {
  for (n = 0; n < 600; n++) {
    print "s" n, "start", "t" n, n * 6 "000000"
    print "e" n, "stop", "t" n, n * 6 + 5 "000000"
  }
}' >> session/markers.txt

ulimit -n 64
cut_trials() {
  "$PROGRAM" session out --sensor wrist --sensor ankle --sensor hip --once "$@" > printed
}

cut_trials
test "$(grep -c ': cut, complete$' printed)" = 600
test "$(cat out/trials/*/hip.csv | wc -l)" = 3000000

echo 'e7 stop t7 48000000' >> session/markers.txt
cut_trials
test "$(grep -v unchanged printed)" = 't7: cut, complete'
test "$(wc -l < out/trials/t7/hip.csv)" = 6000

cut_trials --lead-in 2s
test "$(grep -c ': cut, complete$' printed)" = 600
test "$(cat out/trials/*/hip.csv | wc -l)" = 3001000
test "$(cat out/trials/*/hip.lead-in.csv | wc -l)" = 1198000
