The model is 3 wide, 3 deep and 3 high, with 22 cubes (1 visible) in 1 piece.

Side down  Chambers  Cups  Trapped  Holes  Cubes cut  Still trapped
bottom            0     1        1      1          1              0
top               0     0        0      0          0              0  best
left              0     0        0      0          0              0
right             0     0        0      0          0              0
front             0     0        0      0          0              0
back              0     0        0      0          0              0

Printed with its bottom down, it traps 1 cell of resin:
  A cup of 1 cell, lowest at layer 3, row 2, column 2.

Holes to drill, in this order:
  1. Cut 1 cube from layer 3, row 1, column 2, toward the left (sideways).

Recounted, the drilled model traps no resin.

Slices, laid out as in the model's file:
  # hidden cube   V visible cube   . air   ~ trapped resin   o hole

Layer 3
  before   after
  .#.      .o.
  #~#      #.#
  .#.      .#.
