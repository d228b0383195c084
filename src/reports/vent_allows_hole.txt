The model is 7 wide, 3 deep and 4 high, with 80 cubes (75 visible) in 1 piece.

Side down  Chambers  Cups  Trapped  Holes  Cubes cut  Still trapped  Unvented
bottom            2     0        4      3          5              0         1  best
top               2     0        4      0          0              4         0
left              2     0        4      2          4              0         2
right             2     0        4      2          4              1         0
front             2     0        4      2          4              0         2
back              2     0        4      2          4              0         2

Printed with its bottom down, it traps 4 cells of resin:
  A sealed chamber of 3 cells, lowest at layer 3, row 2, column 2.
  A sealed chamber of 1 cell, lowest at layer 2, row 2, column 6.

Holes to drill, in this order:
  1. Cut 2 cubes from layer 2, row 2, column 2, toward the bottom (downward).
  2. Cut 2 cubes from layer 2, row 2, column 4, toward the bottom (vent).
  3. Cut 1 cube from layer 2, row 2, column 5, toward the left (sideways). No drill reaches it: cut it before printing.

Recounted, the drilled model traps no resin.

No vent can be made for:
  A sealed chamber of 1 cell, lowest at layer 2, row 2, column 6.

Slices, laid out as in the model's file:
  # hidden cube   V visible cube   . air   ~ trapped resin   o hole   * vent

Layer 1
  before    after
  VVVVVVV   VVVVVVV
  V#V#VVV   VoV*VVV
  VVVVVVV   VVVVVVV

Layer 2
  before    after
  VVVVVVV   VVVVVVV
  V#V##~V   VoV*o.V
  VVVVVVV   VVVVVVV

Layer 3
  before    after
  VVVVVVV   VVVVVVV
  V~~~VVV   V...VVV
  VVVVVVV   VVVVVVV
