The model is 5 wide, 3 deep and 5 high, with 69 cubes (63 visible) in 1 piece.

Side down  Chambers  Cups  Trapped  Holes  Cubes cut  Still trapped  Unvented
bottom            2     0        6      4          4              0         0  best
top               2     0        6      4          4              0         0
left              2     0        6      0          0              6         0
right             2     0        6      4          4              0         0
front             2     0        6      4          4              0         0
back              2     0        6      4          4              0         0

Printed with its bottom down, it traps 6 cells of resin:
  A sealed chamber of 3 cells, lowest at layer 2, row 2, column 2.
  A sealed chamber of 3 cells, lowest at layer 2, row 2, column 4.

Holes to drill, in this order:
  1. Cut 1 cube from layer 2, row 2, column 5, toward the right (sideways).
  2. Cut 1 cube from layer 2, row 2, column 3, toward the right (sideways).
  3. Cut 1 cube from layer 4, row 2, column 5, toward the right (vent).
  4. Cut 1 cube from layer 4, row 2, column 3, toward the right (vent).

Recounted, the drilled model traps no resin.

Slices, laid out as in the model's file:
  # hidden cube   V visible cube   . air   ~ trapped resin   o hole   * vent

Layer 2
  before   after
  VVVVV    VVVVV
  V~#~#    V.o.o
  VVVVV    VVVVV

Layer 3
  before   after
  VVVVV    VVVVV
  V~#~#    V.#.#
  VVVVV    VVVVV

Layer 4
  before   after
  VVVVV    VVVVV
  V~#~#    V.*.*
  VVVVV    VVVVV
