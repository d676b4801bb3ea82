#!/bin/sh
# Cuts a trial of a million samples, in which every tenth line has a stray time. That makes 100,000
# sources that all overlap, and comparing each pair would take many minutes.
set -eu

mkdir session
printf '%s\n' 'c clock w 0 0' 's start t 0' 'e stop t 1000000' > session/markers.txt
for stray in 0 999999; do
  awk -v stray=$stray 'BEGIN {
    for (n = 0; n <= 1000001; n++) print (n % 10 ? n : stray) ",v"
  }' > session/w.log
  test "$(timeout -s KILL 30 "$PROGRAM" session out$stray --sensor w --once)" = 't: cut, complete'
done
