The model is 9 wide, 3 deep and 5 high, with 130 cubes (125 visible) in 1 piece.

Side down  Chambers  Cups  Trapped  Holes  Cubes cut  Still trapped
bottom            2     1        3      3          5              0
top               2     0        2      2          3              0  best
left              2     0        2      0          0              2
right             2     1        4      3          5              0
front             2     0        2      2          3              0
back              2     0        2      2          3              0

Printed with its bottom down, it traps 3 cells of resin:
  A sealed chamber of 1 cell, lowest at layer 2, row 2, column 5.
  A sealed chamber of 1 cell, lowest at layer 2, row 2, column 8.
  A cup of 1 cell, lowest at layer 5, row 2, column 2.

Holes to drill, in this order:
  1. Cut 1 cube from layer 2, row 2, column 9, toward the right (sideways).
  2. Cut 2 cubes from layer 2, row 2, column 6, toward the right (sideways).
  3. Cut 2 cubes from layer 4, row 2, column 2, toward the bottom (downward).

Recounted, the drilled model traps no resin.

Slices, laid out as in the model's file:
  # hidden cube   V visible cube   . air   ~ trapped resin   o hole

Layer 2
  before      after
  VVVVVVVVV   VVVVVVVVV
  ..VV~##~#   ..VV.oo.o
  VVVVVVVVV   VVVVVVVVV

Layers 3 to 4
  before      after
  VVVVVVVVV   VVVVVVVVV
  V#VVVVVVV   VoVVVVVVV
  VVVVVVVVV   VVVVVVVVV

Layer 5
  before      after
  VVVVVVVVV   VVVVVVVVV
  V~VVVVVVV   V.VVVVVVV
  VVVVVVVVV   VVVVVVVVV
