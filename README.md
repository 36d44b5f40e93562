# Wrong Squares Browser

This is a full-screen terminal program for the judges of a crossword tournament. After a round, it shows which
entries were missed, which wrong answers were given, and what those did to the crossing words. A word list
picks out the answers that may deserve a hearing. The program records the judges' rulings on them, and prints
each contestant's result for the scorers.

## A walk through the sample
Build the program, and open the sample round. The three operands are the round's folder, a word list, and the
file that will keep your rulings, which needn't exist yet.

    stet build
    tmp/main sample/round sample/words.txt tmp/rulings.txt

The first page lists the entries, with the most missed first. Only the top of each screen is shown here.

    sample/round
    12 grids, 3 perfect. In all: 12 wrong squares, 9 blank squares.
    ╭ Grids that missed each entry: 22 of 22 entries, most missed first ───────────╮
    │Entry Solution Clue                             Missed Wrong Blank Defensible │
    │  19A GEM      It may be set                         7     6     1          5┃│
    │  15D ELM      It may go up beside a house           7     6     1          5┃│

**Press Enter** to see the answers that were given for 19-Across. Six contestants wrote GEL.

    sample/round › 19-Across
    19-Across: It may be set
    Solution: GEM
    ╭ Answers given ───────────────────────────────────────────────────────────────╮
    │Answer Grids Wrong squares Blanks Verdict                           Ruling    │
    │GEL        6             1      · defensible in 5 of 6              undecided │
    │GEM        5             ·      · correct                                     │
    │___        1             ·      3 unfinished                                  │

**Press Enter again** to see what GEL did to the crossing word. In five grids it made ELL, which is in the word
list too, so the answer is *defensible* there.

    sample/round › 19-Across › GEL
    19-Across: It may be set
    GEL for GEM, in 6 grids.
    ╭ What it did to the crossing words ───────────────────────────────────────────╮
    │Entry Solution Became Grids Listed Clue                                       │
    │  15D ELM      ELL        5 yes    It may go up beside a house                │
    │  15D ELM      EXL        1 no     It may go up beside a house                │

**Press Enter a third time** to see the first of those grids.

    sample/round › 19-Across › GEL › Ben Ortiz
    Ben Ortiz: 1 wrong square, 0 blank squares. Grid 1 of 6.
    T A P ██S O Y  ╭ Entries ──────────────────────────────────────────────────────╮
    E R A ██H U E  │Entry Written Verdict                                          │
    L E T T E R S  │  19A GEL     defensible: 19A GEL, 15D ELL                     │
    ████T A B ████ │  15D ELL     defensible: 15D ELL, 19A GEL                     │

**Press Left** to go back to GEL, and then **press `a`** to accept it. The ruling is saved at once, and the
bottom of the page shows it.

    a accept  r reject  u undo   Ruling: accepted

**Press `q`** to quit, and print the results for the scorers.

    tmp/main sample/round sample/words.txt tmp/rulings.txt --results

The six who wrote GEL are each forgiven that square, which makes three more grids perfect.

    Contestant,Wrong,Blank,Forgiven,Perfect
    Ada Okafor,0,0,0,yes
    Ben Ortiz,0,0,1,yes
    Carmen Liu,0,0,1,yes
    Dev Patel,0,0,0,yes
    Edith Marsh,1,0,1,no
    Farid Aziz,1,0,1,no
    Greta Lund,1,0,0,no
    Hugo Brandt,2,0,0,no
    Ines Duarte,0,0,1,yes
    Jon Achebe,0,4,1,no
    Kim Sato,0,0,0,yes
    Lou Whitby,1,5,0,no

## Preparing your own round
You need a folder for the round, called ROUND here, and a word list. The files are UTF-8 text, in capitals or
small letters, and [sample/](sample) has one of each.

| File | What it holds |
|-|-|
| ROUND/solution.txt | It has a line for each row, with a letter or a digit for each white square and `#` for a black one. It has no numbers, since the program numbers the entries. |
| ROUND/clues.txt | It has the headings `Across` and `Down`, and under each a line such as `17. A clue` for every entry. |
| ROUND/grids/NAME.txt | This is the grid of the contestant NAME, written like the solution, with `.` or `_` for a blank. |
| The word list | It has a word or a phrase on each line. Spaces, punctuation and symbols are ignored, and so are a score after `;` or a tab, and lines that begin with `#`. |

If a file doesn't fit the puzzle, the program says what's wrong with it, and exits with 1.

### Word lists that are refused
The program doesn't guess at other formats, such as `gel,50`, `gel 50` or `gel/SM`. It refuses them, by
one rule:

- Only lines that give a word count. Comments and empty lines don't, and nor do spaces and tabs at either
  end of a line.
- A line is *doubtful* if it has no semicolon or tab, and it either has a comma or a slash, or ends in
  digits that have a space, a punctuation mark or a symbol just before them.
- If more than half of the lines that count are doubtful, the list is refused, with exit code 1. The
  message says how many are doubtful, and shows the first with its line number.

To mend the list, put a semicolon between each word and whatever follows it, as in `gel;50`. A phrase can
end in one, as in `Apollo 13;`.

A word list whose first line is a rulings file's heading is refused too, whatever follows that line, so leaving
out the word list can't give results with no rulings.

## Keys
| Key | What it does |
|-|-|
| Up, Down, Page Up, Page Down, Home, End | Move in a list |
| Enter or Right | Open the entry, the answer, the alternative or the grid |
| Escape, Left or Backspace | Go back |
| / | Filter the entries by words of a clue or a solution, or by `17`, `17A`, `across` or `down`. Filter contestants by any part of a name. Case and accents don't matter, nor whether an apostrophe or a quotation mark is curly. Enter keeps the filter, and Escape clears it |
| d | List only the entries that have a defensible answer |
| s | Sort by missed, by wrong, by blank or by number |
| h | On the first page, list the alternatives |
| a, r, u | Accept the selected answer or alternative, reject it, or make it undecided |
| c | On the first page, list the contestants |
| Tab | Move to the crossing words on an answer's page, to the clue and verdict on a grid's, or to a long alternative's words |
| n, p | Show the next or the previous grid in the list that this one came from |
| q | Quit |

## Reading the screen
- On the first page, the columns count grids. *Wrong* is those with a wrong letter in the entry,
  *Blank* those with a blank, and *Missed* those with either. Beside a contestant or an answer, the
  counts are of squares.
- An answer is *defensible* in a grid when every entry that it changes there is in the word list. If a
  crossing word has another wrong letter, the entry through that letter has to be in the list too, and
  so on. So one answer can be defensible in some grids and not in others.
- In a table, a word's wrong letters are red and underlined.
- In a grid, wrong letters are on red, forgiven ones on green, blanks are `_` on yellow, and the chosen
  entry is underlined.
- Names are in order with their digits by value, so 13 Solver comes before 129 Solver.

## Rulings
An *alternative* is the wrong letters that are tied together in some grid, by the entries that they share.
A grid *has* it if it has all of those letters, whatever else is wrong or blank. `h` opens the hearings page,
which shows the words that each alternative makes by itself in the solution, whether they're all listed, how
many grids have it, and its ruling.

An accepted alternative's squares are *forgiven* in each grid that has it. Two that change the same entry
may make nonsense together, so a grid's accepted alternatives are taken with the most squares first, ties
in reading order, and one that shares an entry with one already taken is passed over. A rejection forgives
nothing, and cancels no other ruling.

You can also rule on an answer, in its entry's list or on its own page. The ruling is on the alternative that
the answer's wrong letters make by themselves, whatever else its writers got wrong. So GEL for 19-Across and
ELL for 15-Down share the ruling on `19A GEL, 15D ELL`. If `h` has no such row, it's listed while it has a
ruling. The correct answer has no ruling.
- The rule for overlaps still applies. In the sample, Farid Aziz wrote both NIX and GEL, which make EXL.
  Accepting both forgives one of his squares, and accepting EXL forgives the two.
- A blank is never forgiven. G_L shares GEL's ruling, and G_M can't have one.

### The rulings file
You only need to name this file in order to rule, and the first ruling creates it. Each ruling is saved as it's
made, and one that can't be saved isn't made. The file has the solution, and a line such as
`accepted 19A GEL, 15D ELL` for each ruling. If it's damaged or was made for another solution, the program says
so, leaves it alone and exits with 1. Changing the clues, the word list or the grids loses no ruling.

Judges can share a rulings file. Each `a`, `r` or `u` reads it again, and the screen then shows what it has.
If rulings that this screen had as accepted or rejected are gone or different, the file wins, and a message says
how many and names one.

### The results
The lists of contestants and `--results` give the figures after the rulings: the wrong squares that remain,
the blanks, the forgiven squares, and whether the grid is *perfect*, with nothing wrong or blank left. All
other figures and verdicts are about what was written.

`--results` needs no terminal. It prints CSV under the header `Contestant,Wrong,Blank,Forgiven,Perfect`.
With no rulings file, the figures are as written, and a named one that's missing is refused.

## Limits
**The grids**
- A grid whose name begins with a dot is left out, with no warning.
- A look-alike letter from another alphabet, such as the Cyrillic А, is a wrong square.
- A square holds one character. To transcribe a rebus, choose a digit that the puzzle doesn't use, and write
  it for that square in the solution, in each grid that has the rebus right, and in the list's words. If 1
  stands for HEART, then SWEETHEART is `SWEET1`. Where a contestant wrote something else there, use another
  character.
- Names are ordered with their `.txt`, so Ann follows Ann Lee.
- The round and the word list are read once, so a corrected grid shows only after a restart.

**The word list**
- Where half of the lines or fewer are in another format, they're read as phrases, with no warning. So
  `Apollo 13` lists APOLLO13 and `AC/DC` lists ACDC, but a stray `gel,50` lists GEL50, and not GEL. Nor is
  there a warning for a format whose lines aren't doubtful, such as `50 gel`.
- The list only says what's a word. Whether the words suit their clues is for the judges.

**Rulings**
- Accepting an alternative can cost a contestant a forgiven square. One of three squares is taken first, and
  may displace two of two squares each, which leaves three forgiven where there were four.
- A grid can be perfect by a larger alternative while one of its answers is rejected. In the sample, accepting
  EXL makes Farid Aziz perfect even if GEL is rejected.

**The rulings file**
- It's for reading and not for editing, since it ends in a checksum.
- A rulings file in grids/ makes the next start refuse the round, since it's read as a grid.
- Hard links to a rulings file part at the first save, so judges can't share it that way.
- Judges who share it need a disk that has locks.
- Rulings can be lost if an older copy replaces the file, as in a syncing folder, or if a shared one is deleted.
  A judge whose screen had them is told at their next `a`, `r` or `u`, and not if they quit first. A change
  that's made while the program is closed isn't noticed.

**The screen and the keys**
- The pages need a screen of 60 by 16 or more. A narrow screen cuts long words and titles.
- Alt with a key is read as Escape and then that key. So Alt-a on an answer's page goes back, and then accepts
  that answer.
- A key that moves on clears a message, even one that wasn't yet drawn because the key was typed ahead.

## What's proved
The proofs begin with the squares and the rulings that were read from the files, and end with the figures
that are handed to the screens and the CSV. They don't rule out a crash.

- **Numbering.** The entries are just the whole runs of two or more white squares, each with the
  number that it would have in print, and they're in the order of the clues.
- **Loading.** The check on a grid passes exactly when it has the solution's size and black squares. A
  round that loads has only such grids, and one contestant for each file in their folder, apart from names
  that begin with a dot. That the folder is grids/, and that a sound round does load, are only tested.
- **Squares.** A contestant's count of wrong squares is the number of squares in which they wrote a
  letter that isn't the solution's, so each counts once. Their blanks are counted apart from those. The
  same goes for an answer's squares, and for the round's totals. The first page counts as perfect just
  the grids that equal the solution.
- **The word list.** A word is listed exactly when some line of the list gives just its letters, so one
  with a blank never is. Unless it begins as a rulings file does, a list is refused for its format exactly
  when more than half of the lines that give a word are doubtful, and never if each of them has a semicolon.
  Refusing a rulings file, where a line ends, which letters it gives, whether it's doubtful, and what the
  refusal says, are only tested.
- **Verdicts.** An alternative is called defensible exactly when every entry that it changes is listed.
  The verdict names just those entries, or else one of them that isn't listed.
- **Answers.** Each word that was written in an entry is one answer, and the most frequent comes first.
  An answer lists just those who wrote it, each once, and is flagged in just those grids where it's
  defensible.
- **Missed, Wrong, Blank and Defensible** are the numbers of grids in which the entry differs from the
  solution, has a wrong letter, has a blank, and has a defensible alternative.
- **Crossing words.** An answer's are just the words that its grids have through its wrong and blank
  squares, each given once, with the number of those grids that have it.
- **The list of entries** has each one that matches the filter, once, and under `d` just those of them
  that are defensible in some grid. It's in the chosen order, with ties in the order of the clues.
  Whether an entry matches the filter's words is only tested.
- **Forgiven squares.** Only a wrong letter is forgiven, once, and only by an accepted alternative that the
  grid has. The alternatives that are taken in a grid share no entry, and all their wrong letters are
  forgiven. An accepted one is passed over only for one that shares an entry with it and has at least as
  many squares. Which of two equal ones is taken is only tested.
- **Results.** A contestant's remaining and forgiven squares add up to those that they got wrong, and their
  blanks are as written. After the rulings, a grid is called perfect only if each entry has the solution's
  word or an accepted alternative's. That every grid with nothing wrong or blank left is called perfect is
  only tested.
- **Lists of contestants.** A list has everyone, or just those who have its alternative, each once and with
  their own figures. Its totals, its filter and the CSV are only tested.
- **Hearings.** Each alternative that has a ruling, or was found in a grid, has one row, with the true number
  of grids that have it. Those whose words are all in the word list come first, and then those that most
  grids have. Finding a grid's alternatives, the words that they make, the order of ties, and that there
  are no other rows, are only tested.
- **Ruling on an answer.** An answer's alternative is all of its wrong letters and nothing else, and every
  grid with that answer has it. The rule for overlaps then decides whether it's forgiven there. That the keys
  rule on the selected answer, and that the pages show the same ruling as the hearings, are only tested.
- **Saving.** If a rulings file is named, making or undoing a ruling either goes through to the file without an
  error, or leaves a message. A new file is synced before it replaces the old one. What's written, whether
  there's anything to undo, and that the screen then shows the same, are only tested.
- **Rulings that have changed.** Making or undoing a ruling drops or changes no other that the screen had,
  unless it leaves a message. What the message says, and that it's drawn, are only tested.

The compiler checks that files are changed only by the function that makes or undoes a ruling. The runtime
lets the program read only what you name, and change only the rulings file.

## What's only tested
- **Reading the files.** Tests check which file is read for what, how its text becomes squares, clues and
  spellings, and the messages about bad files. They also check that each entry gets its own clue, and each
  contestant the squares of their own file.
- **Order.** Tests check the order of names, of answers that tie, and of an answer's grids and crossing words.
  They also check which answer is called the commonest wrong one, which an entry opens on.
- **The rulings file.** Tests check that rulings read back as they were, and that a damaged file or another
  solution's is refused. On a simulated disk, they check that no ruling that was shown is lost to a full or
  failing disk, a kill, a power cut or another judge who shares the file, even one whose save fails.
- **The screen.** The keys and all that's drawn are only tested. That includes which figure goes in which
  column, the Listed column, the wording of verdicts, the colors, the entries that are listed beside a grid, and
  how long a message lasts. Each page's tables are compared with a plain model (src/model.tests) on generated
  rounds of one 3 by 3 puzzle.
- **Size and speed.** A script browses 2,000 grids of 21 by 21 with a list of 500,000 words, which load in
  a few seconds. It rules on an answer and on some alternatives, and checks that the same list is refused as CSV.

`stet prove --thorough` checks the proofs, and `stet test --thorough --scripts` runs the tests.
