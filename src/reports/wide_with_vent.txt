The model is 5 wide, 5 deep and 7 high, with 172 cubes (0 visible) in 1 piece.

Side down  Chambers  Cups  Trapped  Holes  Cubes cut  Still trapped  Unvented
bottom            1     0        3      2         12              0         0  best
top               1     0        3      2         12              0         0
left              1     0        3      2         12              0         0
right             1     0        3      2         12              0         0
front             1     0        3      2         12              0         0
back              1     0        3      2         12              0         0

Printed with its bottom down, it traps 3 cells of resin:
  A sealed chamber of 3 cells, lowest at layer 3, row 3, column 3.

Holes to drill, in this order:
  1. Cut 2 cubes from layer 2, row 3, column 3, toward the bottom (downward), and 8 more to widen it.
  2. Cut 2 cubes from layer 6, row 3, column 3, toward the top (vent).

Recounted, the drilled model traps no resin.

Slices, laid out as in the model's file:
  # hidden cube   V visible cube   . air   ~ trapped resin   o hole   * vent

Layers 1 to 2
  before   after
  #####    #####
  #####    ##o##
  #####    #ooo#
  #####    ##o##
  #####    #####

Layers 3 to 5
  before   after
  #####    #####
  #####    #####
  ##~##    ##.##
  #####    #####
  #####    #####

Layers 6 to 7
  before   after
  #####    #####
  #####    #####
  #####    ##*##
  #####    #####
  #####    #####
