The model is 5 wide, 3 deep and 3 high, with 30 cubes (27 visible) in 1 piece.

Side down  Chambers  Cups  Trapped  Holes  Cubes cut  Still trapped
bottom            1     0        1      1          2              0  best
top               1     0        1      1          2              0
left              1     0        1      0          0              1
right             1     0        1      1          2              0
front             1     0        1      1          2              0
back              1     0        1      1          2              0

Printed with its bottom down, it traps 1 cell of resin:
  A sealed chamber of 1 cell, lowest at layer 2, row 2, column 3.

Holes to drill, in this order:
  1. Cut 2 cubes from layer 2, row 2, column 4, toward the right (sideways).

Recounted, the drilled model traps no resin.

Slices, laid out as in the model's file:
  # hidden cube   V visible cube   . air   ~ trapped resin   o hole

Layer 2
  before   after
  ..VVV    ..VVV
  V#~##    V#.oo
  .VVVV    .VVVV
