#!/bin/sh
# Runs the built program, $PROGRAM, with --wide on large models whose answers can be worked out by
# hand.
set -e
. "$(dirname "$0")/helpers.sh"

# A box whose walls are 5 cubes thick, and hidden only in its right wall.
draw 120 '(x >= 5 && x < 115 && y >= 5 && y < 115 && z >= 5 && z < 115) ? "." : x >= 115 ? "#" : "V"'
"$PROGRAM" model --wide > report
expect_line 'bottom 1 0 1,331,000 1 20 0 best'
expect_line 'right 1 0 1,331,000 1 25 0'

# 20 by 20 by 20 bubbles, with walls 3 cubes thick between them and 1 at the outside.
draw 79 '(x % 4 == 1 && y % 4 == 1 && z % 4 == 1) ? "." : "#"'
"$PROGRAM" model --wide > report
expect_line 'Printed with its bottom down, it traps 8,000 cells of resin:'
expect_line 'Recounted, the drilled model traps no resin.'

# A hidden stem, 20,000 cubes long, in a visible sleeve. The chamber at its top drains down all of
# it. Its four corners hold on to the sleeve, so every cube beside the hole can go.
awk 'function layer(edge, middle) { print "VVVVV\n" edge "\n" middle "\n" edge "\nVVVVV\n" }
BEGIN {
  for (i = 0; i < 20000; i++) layer("V###V", "V###V")
  layer("VVVVV", "VV.VV"); layer("VVVVV", "VVVVV")
}' > model
"$PROGRAM" model --wide --down bottom > report
expect_line 'bottom 1 0 1 1 100,000 0'
expect_line 'left 1 0 1 1 80,000 0 best'  # The hole is then sideways.
grep -qF '(downward), and 80,000 more to widen it.' report
