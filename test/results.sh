#!/bin/sh
# Has the built program, PROGRAM, print the results of 2,000 grids into a file, with no terminal.
set -eu

mkdir -p round/grids
printf 'CAT\n##E\n##N\n' > round/solution.txt
printf 'Across\n1. Pet\nDown\n2. Perfect score\n' > round/clues.txt
echo cap > words.txt
cat > rulings.txt <<'END'
Rulings made in the Wrong Squares Browser, which refuses this file if it's edited.

Solution:
CAT
##E
##N

Rulings:
accepted 1A CAP, 2D PEN
Checksum: 7902c094
END

echo Contestant,Wrong,Blank,Forgiven,Perfect > expected.csv
for number in $(seq 2000); do
  printf 'CAP\n##E\n##N\n' > "round/grids/$number Solver.txt"
  echo "$number Solver,0,0,1,yes" >> expected.csv
done

"$PROGRAM" --results round words.txt rulings.txt < /dev/null > printed.csv
cmp expected.csv printed.csv
