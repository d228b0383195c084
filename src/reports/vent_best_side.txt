The model is 4 wide, 4 deep and 3 high, with 44 cubes (41 visible) in 1 piece.

Side down  Chambers  Cups  Trapped  Holes  Cubes cut  Still trapped  Unvented
bottom            1     0        4      1          1              0         1
top               1     0        4      0          0              4         0
left              1     0        4      1          1              0         1
right             1     0        4      2          2              0         0  best
front             1     0        4      2          2              0         0
back              1     0        4      1          1              0         1

Printed with its right down, it traps 4 cells of resin:
  A sealed chamber of 4 cells, lowest at layer 2, row 2, column 3.

Holes to drill, in this order:
  1. Cut 1 cube from layer 1, row 2, column 3, toward the bottom (sideways).
  2. Cut 1 cube from layer 1, row 3, column 2, toward the bottom (vent).

Recounted, the drilled model traps no resin.

Slices, laid out as in the model's file:
  # hidden cube   V visible cube   . air   ~ trapped resin   o hole   * vent

Layer 1
  before   after
  VVVV     VVVV
  V##V     V#oV
  V#VV     V*VV
  VVVV     VVVV

Layer 2
  before   after
  VVVV     VVVV
  V~~V     V..V
  V~~V     V..V
  VVVV     VVVV
