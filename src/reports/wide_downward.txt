The model is 5 wide, 5 deep and 5 high, with 124 cubes (0 visible) in 1 piece.

Side down  Chambers  Cups  Trapped  Holes  Cubes cut  Still trapped
bottom            1     0        1      1         10              0  best
top               1     0        1      1         10              0
left              1     0        1      1         10              0
right             1     0        1      1         10              0
front             1     0        1      1         10              0
back              1     0        1      1         10              0

Printed with its bottom down, it traps 1 cell of resin:
  A sealed chamber of 1 cell, lowest at layer 3, row 3, column 3.

Holes to drill, in this order:
  1. Cut 2 cubes from layer 2, row 3, column 3, toward the bottom (downward), and 8 more to widen it.

Recounted, the drilled model traps no resin.

Slices, laid out as in the model's file:
  # hidden cube   V visible cube   . air   ~ trapped resin   o hole

Layers 1 to 2
  before   after
  #####    #####
  #####    ##o##
  #####    #ooo#
  #####    ##o##
  #####    #####

Layer 3
  before   after
  #####    #####
  #####    #####
  ##~##    ##.##
  #####    #####
  #####    #####
