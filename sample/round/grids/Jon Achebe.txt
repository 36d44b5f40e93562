TAP#..Y
ERA#..E
LETTERS
##TAB##
OPERATE
AIR#NIL
TEN#GEL
