#!/bin/sh
# Runs the built program, $PROGRAM, with --vents on large models whose answers can be worked out by
# hand.
set -e
. "$(dirname "$0")/helpers.sh"

# A box whose walls are 5 cubes thick, and hidden only in its right wall.
draw 120 '(x >= 5 && x < 115 && y >= 5 && y < 115 && z >= 5 && z < 115) ? "." : x >= 115 ? "#" : "V"'
"$PROGRAM" model --vents > report
expect_line 'bottom 1 0 1,331,000 2 10 0 0 best'
expect_line ' 2. Cut 5 cubes from layer 115, row 115, column 116, toward the right (vent).'

# A foam of 30 by 30 by 30 bubbles, each of which needs a hole and a vent of its own.
draw 61 '(x % 2 && y % 2 && z % 2) ? "." : "#"'
"$PROGRAM" model --vents > report
expect_line 'bottom 27,000 0 27,000 54,000 54,000 0 0 best'

# A row of 20,000 chambers, each of which can only drain into the vent of the one before it. So
# holes and vents take turns, and looking at the whole model in each turn would take hours.
awk 'function row(start, cell) {
  printf "%s", start; for (i = 0; i < 20000; i++) printf "%s", cell; print "V"
}
function layer(start, cell) { row("V", "VVVV"); row(start, cell); row("V", "VVVV"); print "" }
BEGIN { layer("V", "VVVV"); layer(".", "##.#"); layer("V", "VVV#") }' > model
"$PROGRAM" model --vents --max-length 2 --down bottom > report
expect_line 'Recounted, the drilled model traps no resin.'
expect_line ' 39999. Cut 2 cubes from layer 2, row 2, column 79999, toward the left (sideways).'
expect_line ' 40000. Cut 2 cubes from layer 2, row 2, column 80001, toward the top (vent).'
