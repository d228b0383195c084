The model is 4 wide, 3 deep and 3 high, with 23 cubes (18 visible) in 1 piece.

Side down  Chambers  Cups  Trapped  Holes  Cubes cut  Still trapped
bottom            1     0        1      1          4              0
top               1     0        1      0          0              1
left              1     0        1      1          3              0  best
right             1     0        1      1          4              0
front             1     0        1      1          3              0
back              1     0        1      1          3              0

Printed with its bottom down, it traps 1 cell of resin:
  A sealed chamber of 1 cell, lowest at layer 2, row 2, column 2.

Holes to drill, in this order:
  1. Cut 1 cube from layer 1, row 2, column 2, toward the bottom (downward), and 3 more to widen it. Still narrow: 1 cube must stay.

Recounted, the drilled model traps no resin.

Slices, laid out as in the model's file:
  # hidden cube   V visible cube   . air   ~ trapped resin   o hole

Layer 1
  before   after
  .#..     .o..
  ###V     oo#V
  .#..     .o..

Layer 2
  before   after
  VVV.     VVV.
  V~V.     V.V.
  VVV.     VVV.
