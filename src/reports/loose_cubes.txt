The model is 3 wide, 3 deep and 3 high, with 6 cubes (0 visible) in 6 pieces.

Side down  Chambers  Cups  Trapped  Holes  Cubes cut  Still trapped
bottom            1     0        1      0          0              1  best
top               1     0        1      0          0              1
left              1     0        1      0          0              1
right             1     0        1      0          0              1
front             1     0        1      0          0              1
back              1     0        1      0          0              1

Printed with its bottom down, it traps 1 cell of resin:
  A sealed chamber of 1 cell, lowest at layer 2, row 2, column 2.

No hole can be made.

Recounted, the drilled model traps 1 cell of resin:
  A sealed chamber of 1 cell, lowest at layer 2, row 2, column 2.
Any straight hole sideways or down from there to a place that drains would
cut a visible cube, split the model or remove a whole piece.

Slices, laid out as in the model's file:
  # hidden cube   V visible cube   . air   ~ trapped resin   o hole

Layer 2
  before   after
  .#.      .#.
  #~#      #~#
  .#.      .#.
