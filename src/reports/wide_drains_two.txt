The model is 6 wide, 7 deep and 7 high, with 292 cubes (0 visible) in 1 piece.

Side down  Chambers  Cups  Trapped  Holes  Cubes cut  Still trapped
bottom            2     0        2      1          8              0  best
top               2     0        2      2         12              0
left              2     0        2      2         23              0
right             2     0        2      2         13              0
front             2     0        2      1          8              0
back              2     0        2      2         11              0

Printed with its bottom down, it traps 2 cells of resin:
  A sealed chamber of 1 cell, lowest at layer 4, row 4, column 4.
  A sealed chamber of 1 cell, lowest at layer 5, row 3, column 5.

Holes to drill, in this order:
  1. Cut 2 cubes from layer 4, row 4, column 5, toward the right (sideways), and 6 more to widen it.

Recounted, the drilled model traps no resin.

Slices, laid out as in the model's file:
  # hidden cube   V visible cube   . air   ~ trapped resin   o hole

Layer 4
  before   after
  ######   ######
  ######   ######
  ######   ####oo
  ###~##   ###.oo
  ######   ####oo
  ######   ######
  ######   ######

Layer 5
  before   after
  ######   ######
  ######   ######
  ####~#   ####.#
  ######   ####oo
  ######   ######
  ######   ######
  ######   ######
