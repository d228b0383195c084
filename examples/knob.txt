; A hollow drawer knob, drawn from its foot up.

; The foot, whose underside is out of sight
.......
..VVV..
..V#V..
..VVV..
.......

; The neck
.......
.VVVVV.
.VV#VV.
.VVVVV.
.......

; The hollow head
.VVVVV.
VV...VV
V.....V
VV...VV
.VVVVV.

.VVVVV.
VV...VV
V.....V
VV...VV
.VVVVV.

; The face
.......
.VVVVV.
.VVVVV.
.VVVVV.
.......
