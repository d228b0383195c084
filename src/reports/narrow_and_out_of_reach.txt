The model is 5 wide, 3 deep and 3 high, with 43 cubes (40 visible) in 1 piece.

Side down  Chambers  Cups  Trapped  Holes  Cubes cut  Still trapped  Unvented
bottom            2     0        2      3          3              0         1  best
top               2     0        2      3          3              0         1
left              2     0        2      3          3              0         1
right             2     0        2      2          2              1         0
front             2     0        2      3          3              0         1
back              2     0        2      3          3              0         1

Printed with its bottom down, it traps 2 cells of resin:
  A sealed chamber of 1 cell, lowest at layer 2, row 2, column 2.
  A sealed chamber of 1 cell, lowest at layer 2, row 2, column 4.

Holes to drill, in this order:
  1. Cut 1 cube from layer 1, row 2, column 2, toward the bottom (downward). Still narrow: 4 cubes must stay.
  2. Cut 1 cube from layer 2, row 2, column 3, toward the left (sideways). Still narrow: 3 cubes must stay. No drill reaches it: cut it before printing.
  3. Cut 1 cube from layer 3, row 2, column 2, toward the top (vent).

Recounted, the drilled model traps no resin.

No vent can be made for:
  A sealed chamber of 1 cell, lowest at layer 2, row 2, column 4.

Slices, laid out as in the model's file:
  # hidden cube   V visible cube   . air   ~ trapped resin   o hole   * vent

Layer 1
  before   after
  VVVVV    VVVVV
  V#VVV    VoVVV
  VVVVV    VVVVV

Layer 2
  before   after
  VVVVV    VVVVV
  V~#~V    V.o.V
  VVVVV    VVVVV

Layer 3
  before   after
  VVVVV    VVVVV
  V#VVV    V*VVV
  VVVVV    VVVVV
