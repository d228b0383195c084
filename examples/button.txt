; A hollow button, whose hidden base has a maker's mark on its underside that has to stay.
VVVVV
V###V
V##VV
V###V
VVVVV

VVVVV
V###V
V###V
V###V
VVVVV

VVVVV
VVVVV
VV.VV
VVVVV
VVVVV

VVVVV
VVVVV
VVVVV
VVVVV
VVVVV
