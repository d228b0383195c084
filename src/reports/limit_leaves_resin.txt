The model is 3 wide, 3 deep and 5 high, with 43 cubes (40 visible) in 1 piece.

Side down  Chambers  Cups  Trapped  Holes  Cubes cut  Still trapped
bottom            1     0        2      1          1              1
top               1     0        2      1          1              0  best
left              1     0        2      0          0              2
right             1     0        2      1          1              0
front             1     0        2      1          1              0
back              1     0        2      1          1              0

Printed with its bottom down, it traps 2 cells of resin:
  A sealed chamber of 2 cells, lowest at layer 3, row 2, column 2.

Holes to drill, in this order:
  1. Cut 1 cube from layer 4, row 2, column 3, toward the right (sideways).

Recounted, the drilled model traps 1 cell of resin:
  A cup of 1 cell, lowest at layer 3, row 2, column 2.
Any straight hole sideways or down from there to a place that drains would
cut a visible cube, split the model, remove a whole piece or be longer than 1 cube.

Slices, laid out as in the model's file:
  # hidden cube   V visible cube   . air   ~ trapped resin   o hole

Layer 3
  before   after
  VVV      VVV
  V~V      V~V
  VVV      VVV

Layer 4
  before   after
  VVV      VVV
  V~#      V.o
  VVV      VVV
