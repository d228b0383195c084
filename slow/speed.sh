#!/bin/sh
# Times the built program on models of 200 cubes a side. It takes minutes, and needs GNU time and a
# quiet machine, so the gate leaves it out. Run it by `stet build && slow/speed.sh`.
set -e
program=$(realpath "${PROGRAM:-tmp/main}")
folder=$(mktemp -d)
trap 'rm -r "$folder"' EXIT
cd "$folder"

# Writes a model. $1 is an awk expression for the cell at x, y, z, whose depth below the surface is d.
draw() {
  awk "function min(a, b) { return a < b ? a : b }
  function wave(a, b) { return sin(a * 0.314159) * cos(b * 0.314159) }
  BEGIN {
    for (z = 0; z < 200; z++) {
      for (y = 0; y < 200; y++) {
        row = \"\"; edge = min(min(y, 199 - y), min(z, 199 - z))
        for (x = 0; x < 200; x++) { d = min(edge, min(x, 199 - x)); row = row ($1) }
        print row
      }
      print \"\"
    }
  }" > model
}

# Runs the program with these options, and sets $seconds and $kilobytes.
measure() {
  env time -f '%e %M' -o used "$program" model "$@" > report
  read -r seconds kilobytes < used
}

# Checks that a run takes at most about three times $usual seconds, and under 1 GB.
check() {
  name=$1; shift
  measure "$@"
  verdict=$(awk "BEGIN { print ($seconds <= 3.3 * $usual && $kilobytes * 1024 < 1e9) ? \"ok\" : \"FAILED\" }")
  echo "$name: $seconds s against $usual s, and $((kilobytes / 1024)) MB: $verdict"
  [ "$verdict" = ok ] || failed=1
}

draw 'd ? "." : "#"'
measure
usual=$seconds

draw '!d ? "V" : rand() < 0.01 ? "." : "#"'
check 'Block with 1% bubbles'
draw 'd % 4 < 2 ? "#" : "."'
check 'Nested boxes'
draw '!d ? (z ? "V" : "#") : (x % 5 && y % 5) ? "." : "#"'
check 'Box with ribs'
draw '!d ? (z ? "V" : "#") : (wave(x, y) + wave(y, z) + wave(z, x)) ^ 2 < 0.16 ? "#" : "."'
check 'Gyroid infill'
draw '!d ? (z ? "V" : "#") : (x > 2 && x < 197 && y > 2 && y < 197 && z < 197) ? "#" : "."'
check 'One chamber round a core'

draw 'd != 1 || (x == 99 && y == 99) ? "#" : "."'
measure
usual=$seconds
check 'Thin shell round a core, with --vents' --vents

exit "${failed:-0}"
