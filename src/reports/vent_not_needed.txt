The model is 5 wide, 3 deep and 3 high, with 42 cubes (40 visible) in 1 piece.

Side down  Chambers  Cups  Trapped  Holes  Cubes cut  Still trapped  Unvented
bottom            1     1        3      1          1              1         0
top               1     0        1      1          1              0         1  best
left              1     0        1      1          1              0         1
right             1     0        1      1          1              0         1
front             1     0        1      1          1              0         1
back              1     0        1      1          1              0         1

Printed with its bottom down, it traps 3 cells of resin:
  A cup of 2 cells, lowest at layer 2, row 2, column 2.
  A sealed chamber of 1 cell, lowest at layer 2, row 2, column 4.

Holes to drill, in this order:
  1. Cut 1 cube from layer 1, row 2, column 2, toward the bottom (downward).

Recounted, the drilled model traps 1 cell of resin:
  A sealed chamber of 1 cell, lowest at layer 2, row 2, column 4.
Any straight hole sideways or down from there to a place that drains would
cut a visible cube, split the model or remove a whole piece.

Slices, laid out as in the model's file:
  # hidden cube   V visible cube   . air   ~ trapped resin   o hole   * vent

Layer 1
  before   after
  VVVVV    VVVVV
  V#VVV    VoVVV
  VVVVV    VVVVV

Layer 2
  before   after
  VVVVV    VVVVV
  V~V~V    V.V~V
  VVVVV    VVVVV

Layer 3
  before   after
  VVVVV    VVVVV
  V~V#V    V.V#V
  VVVVV    VVVVV
