#!/bin/sh
# Joins a 1 kHz sensor and a 1 Hz one in the largest table allowed: 2,000,000 rows of 25 cells.
set -eu

mkdir session
printf '%s\n' 'c clock w 0 0' 'd clock h 0 0' 's start t 0' 'e stop t 200000000' > session/markers.txt
values=a,b,c,d,e,f,g,h,i,j,k,l,m,n,o,p,q,r,s,t,u
seq -f "%.0f,$values" 0 1000 201000000 > session/w.log
seq -f '%.0f,60' 0 1000000 201000000 > session/h.log

join_sensors() {
  "$PROGRAM" session out --sensor w --sensor h --max-gap h=1500ms --join 100us --once
}

table=out/trials/t/t.joined.csv
test "$(join_sensors)" = 't: cut, complete'
test "$(wc -l < $table)" = 2000001
test "$(tail -n 1 $table)" = "199999900,199000000,60,199999000,$values"
test "$(join_sensors)" = 't: unchanged, complete'

echo 'e stop t 200000001' >> session/markers.txt
status=0
join_sensors 2> errors || status=$?
test $status = 1
grep -q cells errors
