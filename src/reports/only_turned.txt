The model is 3 wide, 3 deep and 3 high, with 25 cubes (24 visible) in 1 piece.

Side down  Chambers  Cups  Trapped  Holes  Cubes cut  Still trapped
bottom            0     1        2      1          1              0
top               0     0        0      0          0              0  best
left              0     0        0      0          0              0
right             0     0        0      0          0              0
front             0     0        0      0          0              0
back              0     0        0      0          0              0

Printed with its top down, it traps no resin, and needs no holes.
