The model is 6 wide, 3 deep and 4 high, with 68 cubes (63 visible) in 1 piece.

Side down  Chambers  Cups  Trapped  Holes  Cubes cut  Still trapped  Unvented
bottom            2     0        4      4          5              0         0  best
top               2     0        4      2          2              3         0
left              2     0        4      4          5              0         0
right             2     0        4      4          5              0         0
front             2     0        4      4          5              0         0
back              2     0        4      4          5              0         0

Printed with its bottom down, it traps 4 cells of resin:
  A sealed chamber of 2 cells, lowest at layer 2, row 2, column 2.
  A sealed chamber of 2 cells, lowest at layer 2, row 2, column 5.

Holes to drill, in this order:
  1. Cut 1 cube from layer 1, row 2, column 2, toward the bottom (downward).
  2. Cut 1 cube from layer 1, row 2, column 5, toward the bottom (downward).
  3. Cut 1 cube from layer 2, row 2, column 6, toward the right (vent).
  4. Cut 2 cubes from layer 3, row 2, column 3, toward the right (vent). No drill reaches it: cut it before printing.

Recounted, the drilled model traps no resin.

Slices, laid out as in the model's file:
  # hidden cube   V visible cube   . air   ~ trapped resin   o hole   * vent

Layer 1
  before   after
  VVVVVV   VVVVVV
  V#VV#V   VoVVoV
  VVVVVV   VVVVVV

Layer 2
  before   after
  VVVVVV   VVVVVV
  V~VV~#   V.VV.*
  VVVVVV   VVVVVV

Layer 3
  before   after
  VVVVVV   VVVVVV
  V~##~V   V.**.V
  VVVVVV   VVVVVV
