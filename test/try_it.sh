#!/bin/bash
# Runs README.md's first example, and expects it to print what's shown there.
set -eu

readme=$(dirname "$0")/../README.md

# Prints the section's code blocks that are in this language.
blocks() {
  awk -v opening="\`\`\`$1" '
    /^## / { in_section = /Try it/ }
    /^```/ { in_code = in_section && $0 == opening; next }
    in_code' "$readme"
}

# The other scripts run beside this one, so the watcher gets longer for each step.
sleep() { command sleep 5; }
export -f sleep

mkdir tmp
ln -s "$PROGRAM" tmp/main
blocks sh > commands
bash -eu commands > printed
test -s printed
blocks text | diff - printed
