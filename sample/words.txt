# Just enough words for the sample round.
air
are
ell
elm
era
gap
gel
gem
hue
ken
letters
map
nap
nil
oak
oat
operate
our
pattern
pie
rap
shebang
soy
tab
tap
tar
tel
ten
tie
yes
