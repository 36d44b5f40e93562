RAP#SOY
ERA#HUE
LETTERS
##TAB##
OPERATE
AIR#NIL
TEN#GEM
