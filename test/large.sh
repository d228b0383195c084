#!/bin/sh
# Runs the built program, $PROGRAM, on large models whose answers can be worked out by hand.
set -e
. "$(dirname "$0")/helpers.sh"

# A box whose walls are 5 cubes thick, and hidden only in its right wall.
draw 200 '(x >= 5 && x < 195 && y >= 5 && y < 195 && z >= 5 && z < 195) ? "." : x >= 195 ? "#" : "V"'
"$PROGRAM" model > report
expect_line 'bottom 1 0 6,859,000 1 5 0 best'
expect_line 'left 1 0 6,859,000 0 0 6,859,000'  # The hidden wall is then the ceiling.
expect_line ' 1. Cut 5 cubes from layer 6, row 6, column 196, toward the right (sideways).'
expect_line 'Layers 7 to 195'

# A foam of 50 by 50 by 50 bubbles, each of which needs a hole of its own.
draw 101 '(x % 2 && y % 2 && z % 2) ? "." : "#"'
"$PROGRAM" - < model > report
expect_line 'bottom 125,000 0 125,000 125,000 125,000 0 best'

# A brush whose rods meet only at their edges, so that most holes would cut a rod loose.
draw 40 '((x + y) % 2 || z == 0) ? "#" : "."'
"$PROGRAM" model --down bottom > report
expect_line 'Printed with its bottom down, it traps 28,158 cells of resin:'
expect_line 'Recounted, the drilled model traps no resin.'

# A tube of 200,000 chambers that's open at its left end, so that a drill gets to each hole through
# all of those before it. Looking along the whole tube for each would take minutes.
awk 'function row(cell) {
  for (i = 0; i < 200000; i++) printf "%s", cell; print "V"
}
function layer(cell) { row("VV"); row(cell); row("VV"); print "" }
BEGIN { layer("VV"); layer("#."); layer("VV") }' > model
"$PROGRAM" model --down bottom > report
expect_line ' 200000. Cut 1 cube from layer 2, row 2, column 399999, toward the left (sideways).'
