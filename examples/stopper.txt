; A hollow stopper, with two hidden cubes in its foot and a hidden core in its top.
VVVVV
V#V#V
VVVVV

VVVVV
V...V
VVVVV

VVVVV
V...V
VVVVV

VVVVV
VV#VV
VVVVV

VVVVV
VV#VV
VVVVV
