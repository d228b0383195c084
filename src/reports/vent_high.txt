The model is 5 wide, 3 deep and 5 high, with 69 cubes (65 visible) in 1 piece.

Side down  Chambers  Cups  Trapped  Holes  Cubes cut  Still trapped  Unvented
bottom            1     0        6      2          3              0         0
top               1     0        6      2          3              0         0
left              1     0        6      2          2              0         0  best
right             1     0        6      2          2              0         0
front             1     0        6      2          2              0         0
back              1     0        6      2          2              0         0

Printed with its bottom down, it traps 6 cells of resin:
  A sealed chamber of 6 cells, lowest at layer 2, row 2, column 2.

Holes to drill, in this order:
  1. Cut 1 cube from layer 1, row 2, column 2, toward the bottom (downward).
  2. Cut 2 cubes from layer 4, row 2, column 3, toward the top (vent).

Recounted, the drilled model traps no resin.

Slices, laid out as in the model's file:
  # hidden cube   V visible cube   . air   ~ trapped resin   o hole   * vent

Layer 1
  before   after
  VVVVV    VVVVV
  V#V#V    VoV#V
  VVVVV    VVVVV

Layers 2 to 3
  before   after
  VVVVV    VVVVV
  V~~~V    V...V
  VVVVV    VVVVV

Layers 4 to 5
  before   after
  VVVVV    VVVVV
  VV#VV    VV*VV
  VVVVV    VVVVV
