The model is 6 wide, 5 deep and 3 high, with 88 cubes (0 visible) in 1 piece.

Side down  Chambers  Cups  Trapped  Holes  Cubes cut  Still trapped
bottom            2     0        2      2          8              0
top               2     0        2      2          8              0
left              2     0        2      2          6              0  best
right             2     0        2      2          6              0
front             2     0        2      2          9              0
back              2     0        2      2          6              0

Printed with its left down, it traps 2 cells of resin:
  A sealed chamber of 1 cell, lowest at layer 2, row 3, column 3.
  A sealed chamber of 1 cell, lowest at layer 2, row 4, column 4.

Holes to drill, in this order:
  1. Cut 1 cube from layer 1, row 3, column 3, toward the bottom (sideways), and 3 more to widen it.
  2. Cut 1 cube from layer 1, row 4, column 4, toward the left (downward), and 1 more to widen it.

Recounted, the drilled model traps no resin.

Slices, laid out as in the model's file:
  # hidden cube   V visible cube   . air   ~ trapped resin   o hole

Layer 1
  before   after
  ######   ######
  ######   ##o###
  ######   ##oo##
  ######   ##oo##
  ######   ###o##

Layer 2
  before   after
  ######   ######
  ######   ######
  ##~###   ##.###
  ###~##   ###.##
  ######   ######
