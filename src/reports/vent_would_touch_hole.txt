The model is 4 wide, 3 deep and 3 high, with 34 cubes (32 visible) in 1 piece.

Side down  Chambers  Cups  Trapped  Holes  Cubes cut  Still trapped  Unvented
bottom            1     0        2      1          1              0         1  best
top               1     0        2      0          0              2         0
left              1     0        2      1          1              0         1
right             1     0        2      1          1              0         1
front             1     0        2      1          1              0         1
back              1     0        2      1          1              0         1

Printed with its bottom down, it traps 2 cells of resin:
  A sealed chamber of 2 cells, lowest at layer 2, row 2, column 2.

Holes to drill, in this order:
  1. Cut 1 cube from layer 1, row 2, column 2, toward the bottom (downward).

Recounted, the drilled model traps no resin.

No vent can be made for:
  A sealed chamber of 2 cells, lowest at layer 2, row 2, column 2.

Slices, laid out as in the model's file:
  # hidden cube   V visible cube   . air   ~ trapped resin   o hole   * vent

Layer 1
  before   after
  VVVV     VVVV
  V##V     Vo#V
  VVVV     VVVV

Layer 2
  before   after
  VVVV     VVVV
  V~~V     V..V
  VVVV     VVVV
