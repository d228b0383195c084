The model is 5 wide, 3 deep and 3 high, with 43 cubes (41 visible) in 1 piece.

Side down  Chambers  Cups  Trapped  Holes  Cubes cut  Still trapped
bottom            2     0        2      2          2              0  best
top               2     0        2      0          0              2
left              2     0        2      2          2              0
right             2     0        2      1          1              1
front             2     0        2      2          2              0
back              2     0        2      2          2              0

Printed with its bottom down, it traps 2 cells of resin:
  A sealed chamber of 1 cell, lowest at layer 2, row 2, column 2.
  A sealed chamber of 1 cell, lowest at layer 2, row 2, column 4.

Holes to drill, in this order:
  1. Cut 1 cube from layer 1, row 2, column 2, toward the bottom (downward).
  2. Cut 1 cube from layer 2, row 2, column 3, toward the left (sideways). No drill reaches it: cut it before printing.

Recounted, the drilled model traps no resin.

Slices, laid out as in the model's file:
  # hidden cube   V visible cube   . air   ~ trapped resin   o hole

Layer 1
  before   after
  VVVVV    VVVVV
  V#VVV    VoVVV
  VVVVV    VVVVV

Layer 2
  before   after
  VVVVV    VVVVV
  V~#~V    V.o.V
  VVVVV    VVVVV
