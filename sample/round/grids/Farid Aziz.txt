TAP#SOY
ERA#HUE
LETTERS
##TAB##
OPERATE
AIR#NIX
TEN#GEL
