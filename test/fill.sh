#!/bin/bash
# Runs README.md's commands for filling a gap from a neighboring trial, just as they're shown.
set -eu

readme=$(dirname "$0")/../README.md

# Prints the section's code blocks whose numbers match a pattern.
blocks() {
  awk -v wanted="$1" '
    /^## / { in_section = /Filling a gap/ }
    in_section && /^```/ { in_code = !in_code; number += in_code; next }
    in_code && number ~ wanted' "$readme"
}

mkdir tmp
ln -s "$PROGRAM" tmp/main
blocks . > commands
bash -eu commands > printed
test "$(tail -n 4 printed)" = 't: cut, incomplete
u: cut, complete
t: cut, complete
u: unchanged, complete'

# Wherever the edge moves, the commands have to give the trials that the logs would have. Both
# trials have pauses in the next one's lead-in, which come before the logs go or after.
for lead_in in '' '--lead-in 200ms' '--lead-in 2s' '--lead-in 1m'; do
  for edge in 3500000 5500000 6500000 8500000; do
    for pauses_come in before after; do
      rm -rf tmp/edge tmp/edge-out whole-out
      mkdir tmp/edge
      mark() { printf '%s\n' "$@" >> tmp/edge/markers.txt; }
      mark_pauses() {
        for pause in {t,u}' '{45,50,75,80}; do
          mark "p${pause/ /} pause ${pause}00000" "r${pause/ /} resume ${pause}90000"
        done
      }
      write_log() { seq -f '%.0f,a' 0 10000 11000000 > tmp/edge/w.log; }
      cut_into() { "$PROGRAM" tmp/edge "$1" --sensor w $lead_in --once > printed 2>> errors; }

      mark 'c clock w 0 0' 'a start t 3000000' 'b stop t 6000000' 'd start u 6000000' \
        'e stop u 9000000' 'f start v 9000000' 'g stop v 11000000'
      [ $pauses_come = after ] || mark_pauses
      write_log
      cut_into tmp/edge-out
      rm tmp/edge/w.log
      mark "b stop t $edge" "d start u $edge"
      mark_pauses
      cut_into tmp/edge-out

      names='longer=t other=u'
      [ $edge -gt 6000000 ] || names='longer=u other=t'
      blocks 2 | sed "1s/longer=t other=u/$names/" | bash -eu
      cut_into tmp/edge-out
      grep -qx 'v: unchanged, complete' printed

      rm tmp/edge/w.*
      write_log
      cut_into whole-out
      # No folder has what was paused before the logs went, so a lead-in that moves can lack it.
      skipped=(-x w.spare)
      [ $pauses_come = after ] || skipped+=(-x w.lead-in.csv -x note.json)
      diff -r "${skipped[@]}" whole-out/trials tmp/edge-out/trials
    done
  done
done
test ! -s errors
