The model is 5 wide, 5 deep and 5 high, with 123 cubes (0 visible) in 1 piece.

Side down  Chambers  Cups  Trapped  Holes  Cubes cut  Still trapped
bottom            1     0        2      1          4              0  best
top               1     0        2      1          4              0
left              1     0        2      1         10              0
right             1     0        2      1          5              0
front             1     0        2      1          4              0
back              1     0        2      1          4              0

Printed with its bottom down, it traps 2 cells of resin:
  A sealed chamber of 2 cells, lowest at layer 3, row 3, column 3.

Holes to drill, in this order:
  1. Cut 1 cube from layer 3, row 3, column 5, toward the right (sideways), and 3 more to widen it.

Recounted, the drilled model traps no resin.

Slices, laid out as in the model's file:
  # hidden cube   V visible cube   . air   ~ trapped resin   o hole

Layer 3
  before   after
  #####    #####
  #####    ####o
  ##~~#    ##..o
  #####    ####o
  #####    #####

Layer 4
  before   after
  #####    #####
  #####    #####
  #####    ####o
  #####    #####
  #####    #####
