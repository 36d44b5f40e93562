TAP#SOY
ERA#HUE
LETTERS
##TAP##
OPERATE
AIR#..L
TEN#...
