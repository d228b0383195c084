The model is 3 wide, 3 deep and 4 high, with 35 cubes (25 visible) in 1 piece.

Side down  Chambers  Cups  Trapped  Holes  Cubes cut  Still trapped
bottom            1     0        1      1          6              0  best
top               1     0        1      0          0              1
left              1     0        1      1          7              0
right             1     0        1      1          7              0
front             1     0        1      1          7              0
back              1     0        1      1          7              0

Printed with its bottom down, it traps 1 cell of resin:
  A sealed chamber of 1 cell, lowest at layer 3, row 2, column 2.

Holes to drill, in this order:
  1. Cut 2 cubes from layer 2, row 2, column 2, toward the bottom (downward), and 4 more to widen it. Still narrow: 4 cubes must stay.

Recounted, the drilled model traps no resin.

Slices, laid out as in the model's file:
  # hidden cube   V visible cube   . air   ~ trapped resin   o hole

Layer 1
  before   after
  VVV      VVV
  V#V      VoV
  VVV      VVV

Layer 2
  before   after
  ###      #o#
  ###      ooo
  ###      #o#

Layer 3
  before   after
  VVV      VVV
  V~V      V.V
  VVV      VVV
