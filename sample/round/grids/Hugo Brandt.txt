RAP#SOY
ERA#HUE
LETTERS
##TAP##
OPERATE
AIR#NIL
TEN#GEM
