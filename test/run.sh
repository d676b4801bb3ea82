#!/bin/sh
# Runs the built program, $PROGRAM, on a small session. It starts in an empty folder.
set -eu

mkdir session
printf '%s\n' 0,a 100,b 200,c > session/wrist.log.1
printf '%s\n' 300,d 400,e > session/wrist.log
printf '%s\n' 'c clock wrist 1000 0' 's start walk 1100' 'e stop walk 1400' > session/markers.txt

test "$("$PROGRAM" session out --sensor wrist --once)" = 'walk: cut, complete'
printf '%s\n' 1100,100,b 1200,200,c 1300,300,d | diff - out/trials/walk/wrist.csv

"$PROGRAM" --help | grep -q usage
