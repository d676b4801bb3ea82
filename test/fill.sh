#!/bin/bash
# Runs README.md's commands for filling a gap from a neighboring trial, just as they're shown.
set -eu

readme=$(dirname "$0")/../README.md

# Prints the section's code blocks whose numbers match a pattern.
blocks() {
  awk -v wanted="$1" '
    /^## / { in_section = /Filling a gap/ }
    in_section && /^```/ { in_code = !in_code; number += in_code; next }
    in_code && number ~ wanted' "$readme"
}

mkdir tmp
ln -s "$PROGRAM" tmp/main
blocks . > commands
bash -eu commands > printed
test "$(tail -n 4 printed)" = 't: cut, incomplete
u: cut, complete
t: cut, complete
u: unchanged, complete'
