# Wrong Squares Browser

A full-screen terminal program for crossword judges. It takes you from a puzzle to its most missed
entries, the wrong answers that were given, what those did to the crossing words, and the grids that
have them. A word list picks out the alternatives that may deserve a hearing. It records the judges'
rulings on those, and gives the scorers the result.

    stet build
    tmp/main sample/round sample/words.txt tmp/rulings.txt
    tmp/main sample/round sample/words.txt tmp/rulings.txt --results

In the sample, press Enter three times. That opens 19-Across, then GEL, which six contestants wrote
for GEM, and then the first of their grids. Or press Enter and then `a` to accept GEL, which the last
command needs, since it refuses a rulings file that doesn't exist yet.

## Keys
| Key | What it does |
|-|-|
| Up, Down, Page Up, Page Down, Home, End | Move in a list |
| Enter or Right | Open the entry, the answer, the alternative or the grid |
| Escape, Left or Backspace | Go back |
| / | Filter the entries by words of a clue or a solution, or by `17`, `17A`, `across` or `down`. Filter contestants by any part of a name. Case and accents don't matter, nor whether an apostrophe or a quotation mark is curly. Enter keeps the filter, and Escape clears it |
| d | List only the entries that have a defensible answer |
| s | Sort by missed, by wrong, by blank or by number |
| h | On the first page, list the alternatives |
| a, r, u | Accept the selected answer or alternative, reject it, or make it undecided |
| c | On the first page, list the contestants |
| Tab | Move to the crossing words on an answer's page, to the clue and verdict on a grid's, or to a long alternative's words |
| n, p | Show the next or the previous grid in the list that this one came from |
| q | Quit |

## Reading the screen
- On the first page, the columns count grids. *Wrong* is those with a wrong letter in the entry,
  *Blank* those with a blank, and *Missed* those with either. Beside a contestant or an answer, the
  counts are of squares.
- An answer is *defensible* in a grid when every entry that it changes there is in the word list. If a
  crossing word has another wrong letter, the entry through that letter has to be in the list too, and
  so on. Whether the words suit their clues is for the judges.
- In a table, a word's wrong letters are red and underlined.
- In a grid, wrong letters are on red, forgiven ones on green, blanks are `_` on yellow, and the chosen
  entry is underlined.
- Names are in order with their digits by value, so 13 Solver comes before 129 Solver.

## Rulings and results
An *alternative* is the wrong letters that are tied together in some grid, by the entries that they share.
A grid *has* it if it has all of those letters, whatever else is wrong or blank. `h` shows the words that
each makes by itself in the solution, whether they're all listed, how many grids have it, and its ruling.

An accepted alternative's squares are *forgiven* in each grid that has it. Two that change the same entry
may make nonsense together, so a grid's accepted alternatives are taken with the most squares first, ties
in reading order, and one that shares an entry with one already taken is passed over. A rejection forgives
nothing, and cancels no other ruling.

**So accepting an alternative can cost a contestant a forgiven square.** One of three squares is taken first,
and may displace two of two squares each, which leaves three forgiven where there were four.

You can also rule on an answer, in its entry's list or on its own page. The ruling is on the alternative that
the answer's wrong letters make by themselves, whatever else its writers got wrong. So GEL for 19-Across and
ELL for 15-Down share the ruling on `19A GEL, 15D ELL`. If `h` has no such row, it's listed while it has a
ruling. The correct answer has no ruling.
- The rule for overlaps still applies. In the sample, Farid Aziz wrote both NIX and GEL, which make EXL.
  Accepting both forgives one of his squares, and accepting EXL forgives the two.
- A blank is never forgiven. G_L shares GEL's ruling, and G_M can't have one.

Judges can share a rulings file. Each `a`, `r` or `u` reads it again, and the screen then shows what it has.
If rulings that this screen had as accepted or rejected are gone or different, the file wins, and a message says
how many and names one. Another judge may have changed them, or an older copy may have replaced the file, as
in a syncing folder. **A change that's made while the program is closed isn't noticed.**

The lists of contestants and `--results` give the figures after the rulings: the wrong squares that remain,
the blanks, the forgiven squares, and whether the grid is *perfect*, with nothing wrong or blank left. All
other figures and verdicts are about what was written.

`--results` needs no terminal. It prints CSV under the header `Contestant,Wrong,Blank,Forgiven,Perfect`.
With no rulings file, the figures are as written, and a named one that's missing is refused.

## Files
The first operand is a round's folder, and the second is the word list. Their files are UTF-8 text, in
either case, and [sample/](sample) has one of each. The third operand is the rulings file, which you only
need in order to rule.

| File | What it holds |
|-|-|
| ROUND/solution.txt | A line for each row, with a letter or a digit for each white square and `#` for a black one. It has no numbers |
| ROUND/clues.txt | The headings `Across` and `Down`, and under each a line such as `17. A clue` for every entry |
| ROUND/grids/NAME.txt | The grid of the contestant NAME, written like the solution, with `.` or `_` for a blank |
| WORDS | A word or a phrase on each line. Spaces, punctuation and symbols are ignored, and so are a score after `;` or a tab, and lines that begin with `#` |
| RULINGS | The solution, and a line such as `accepted 19A GEL, 15D ELL` for each ruling. The first ruling creates it. It's for reading and not for editing, since it ends in a checksum |

If a file doesn't fit the puzzle, the program says what's wrong with it, and exits with 1. The same goes
for a rulings file that's damaged or was made for another solution, which is left alone. Changing the clues,
the word list or the grids loses no ruling. Each is saved as it's made, and one that can't be saved isn't made.

A word list whose first line is a rulings file's heading is refused too, whatever follows that line, so leaving
out the word list can't give results with no rulings.

A square holds one character. To transcribe a rebus, choose a digit that the puzzle doesn't use, and write
it for that square in the solution, in each grid that has the rebus right, and in the list's words. If 1
stands for HEART, then SWEETHEART is `SWEET1`. Where a contestant wrote something else there, use another
character.

### Word lists in other formats
The program doesn't guess at other formats, such as `gel,50`, `gel 50` or `gel/SM`. It refuses them, by
one rule:

- Only lines that give a word count. Comments and empty lines don't, and nor do spaces and tabs at either
  end of a line.
- A line is *doubtful* if it has no semicolon or tab, and it either has a comma or a slash, or ends in
  digits that have a space, a punctuation mark or a symbol just before them.
- If more than half of the lines that count are doubtful, the list is refused, with exit code 1. The
  message says how many are doubtful, and shows the first with its line number.

To mend the list, put a semicolon between each word and whatever follows it, as in `gel;50`. A phrase can
end in one, as in `Apollo 13;`.

**Where half of the lines or fewer are in another format, they're read as phrases, with no warning.** So
`Apollo 13` lists APOLLO13 and `AC/DC` lists ACDC, but a stray `gel,50` lists GEL50, and not GEL. Nor is
there a warning for a format whose lines aren't doubtful, such as `50 gel`.

## What's proved
The proofs begin with the squares and the rulings that were read from the files, and end with the figures
that are handed to the screens and the CSV. They don't rule out a crash.

- **Numbering.** The entries are just the whole runs of two or more white squares, each with the
  number that it would have in print, and they're in the order of the clues.
- **Loading.** The check on a grid passes exactly when it has the solution's size and black squares. A
  round that loads has only such grids, and one contestant for each file in their folder, apart from names
  that begin with a dot. That the folder is grids/, and that a sound round does load, are only tested.
- **Squares.** A contestant's count of wrong squares is the number of squares in which they wrote a
  letter that isn't the solution's, so each counts once. Their blanks are counted apart from those. The
  same goes for an answer's squares, and for the round's totals. The first page counts as perfect just
  the grids that equal the solution.
- **The word list.** A word is listed exactly when some line of the list gives just its letters, so one
  with a blank never is. Unless it begins as a rulings file does, a list is refused for its format exactly
  when more than half of the lines that give a word are doubtful, and never if each of them has a semicolon.
  Refusing a rulings file, where a line ends, which letters it gives, whether it's doubtful, and what the
  refusal says, are only tested.
- **Verdicts.** An alternative is called defensible exactly when every entry that it changes is listed.
  The verdict names just those entries, or else one of them that isn't listed.
- **Answers.** Each word that was written in an entry is one answer, and the most frequent comes first.
  An answer lists just those who wrote it, each once, and is flagged in just those grids where it's
  defensible.
- **Missed, Wrong, Blank and Defensible** are the numbers of grids in which the entry differs from the
  solution, has a wrong letter, has a blank, and has a defensible alternative.
- **Crossing words.** An answer's are just the words that its grids have through its wrong and blank
  squares, each given once, with the number of those grids that have it.
- **The list of entries** has each one that matches the filter, once, and under `d` just those of them
  that are defensible in some grid. It's in the chosen order, with ties in the order of the clues.
  Whether an entry matches the filter's words is only tested.
- **Forgiven squares.** Only a wrong letter is forgiven, once, and only by an accepted alternative that the
  grid has. The alternatives that are taken in a grid share no entry, and all their wrong letters are
  forgiven. An accepted one is passed over only for one that shares an entry with it and has at least as
  many squares. Which of two equal ones is taken is only tested.
- **Results.** A contestant's remaining and forgiven squares add up to those that they got wrong, and their
  blanks are as written. After the rulings, a grid is called perfect only if each entry has the solution's
  word or an accepted alternative's. That every grid with nothing wrong or blank left is called perfect is
  only tested.
- **Lists of contestants.** A list has everyone, or just those who have its alternative, each once and with
  their own figures. Its totals, its filter and the CSV are only tested.
- **Hearings.** Each alternative that has a ruling, or was found in a grid, has one row, with the true number
  of grids that have it. Those whose words are all in the word list come first, and then those that most
  grids have. Finding a grid's alternatives, the words that they make, the order of ties, and that there
  are no other rows, are only tested.
- **Ruling on an answer.** An answer's alternative is all of its wrong letters and nothing else, and every
  grid with that answer has it. The rule for overlaps then decides whether it's forgiven there. That the keys
  rule on the selected answer, and that the pages show the same ruling as the hearings, are only tested.
- **Saving.** If a rulings file is named, making or undoing a ruling either goes through to the file without an
  error, or leaves a message. A new file is synced before it replaces the old one. What's written, whether
  there's anything to undo, and that the screen then shows the same, are only tested.
- **Rulings that have changed.** Making or undoing a ruling drops or changes no other that the screen had,
  unless it leaves a message. What the message says, and that it's drawn, are only tested.

The compiler checks that files are changed only by the function that makes or undoes a ruling. The runtime
lets the program read only what you name, and change only the rulings file.

## What's only tested
- Which file is read for what, turning its text into squares, clues and spellings, giving each entry
  its own clue and each contestant the squares of their own file, and the messages about bad files.
- The order of answers that tie, of an answer's grids and of its crossing words, and which answer is
  called the commonest wrong one, which an entry opens on.
- The order of names.
- The rulings file: that rulings read back as they were, that a damaged file or another solution's is
  refused, and that no ruling that was shown is lost to a full or failing disk, a kill, a power cut or
  another judge who shares the file, even one whose save fails. The disk in those tests is simulated, and
  judges who share a file need one that has locks. Rulings can still be lost if an older copy replaces the
  file, or if a shared one is deleted. A judge whose screen had them is told at their next `a`, `r` or `u`, and
  not if they quit first.
- The keys, and all that's drawn. That includes which figure goes in which column, the Listed column,
  the wording of verdicts, the colors, and the entries that are listed beside a grid. Each page's tables
  are compared with a plain model (src/model.tests) on generated rounds of one 3 by 3 puzzle.
- Size and speed. A script browses 2,000 grids of 21 by 21 with a list of 500,000 words, which load in
  a few seconds, rules on an answer and on some alternatives, and checks that the same list is refused as CSV.
