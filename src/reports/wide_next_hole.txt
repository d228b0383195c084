The model is 7 wide, 5 deep and 5 high, with 173 cubes (0 visible) in 1 piece.

Side down  Chambers  Cups  Trapped  Holes  Cubes cut  Still trapped
bottom            2     0        2      2         13              0  best
top               2     0        2      2         13              0
left              2     0        2      2         15              0
right             2     0        2      2         15              0
front             2     0        2      2         13              0
back              2     0        2      2         13              0

Printed with its bottom down, it traps 2 cells of resin:
  A sealed chamber of 1 cell, lowest at layer 3, row 3, column 3.
  A sealed chamber of 1 cell, lowest at layer 3, row 3, column 5.

Holes to drill, in this order:
  1. Cut 2 cubes from layer 2, row 3, column 3, toward the bottom (downward), and 8 more to widen it.
  2. Cut 1 cube from layer 3, row 3, column 4, toward the bottom (downward), and 2 more to widen it.

Recounted, the drilled model traps no resin.

Slices, laid out as in the model's file:
  # hidden cube   V visible cube   . air   ~ trapped resin   o hole

Layers 1 to 2
  before    after
  #######   #######
  #######   ##o####
  #######   #ooo###
  #######   ##o####
  #######   #######

Layer 3
  before    after
  #######   #######
  #######   ###o###
  ##~#~##   ##.o.##
  #######   ###o###
  #######   #######
