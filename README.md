# Wrong Squares Browser

A full-screen terminal program for crossword judges. It takes you from a puzzle to its most missed
entries, the wrong answers that were given, what those did to the crossing words, and the grids that
have them. A word list picks out the alternatives that may deserve a hearing.

    stet build
    tmp/main sample/round sample/words.txt

In the sample, press Enter three times. That opens 19-Across, then GEL, which six contestants wrote
for GEM, and then the first of their grids.

## Keys
| Key | What it does |
|-|-|
| Up, Down, Page Up, Page Down, Home, End | Move in a list |
| Enter or Right | Open the entry, the answer or the grid |
| Escape, Left or Backspace | Go back |
| / | Filter the entries by words of a clue or a solution, or by `17`, `17A`, `across` or `down`. Enter keeps the filter, and Escape clears it |
| d | List only the entries that have a defensible answer |
| s | Sort by missed, by wrong, by blank or by number |
| Tab | Move to the crossing words on an answer's page, or to the clue and verdict on a grid's |
| n, p | Show the next or the previous grid that has the answer |
| q | Quit |

## Reading the screen
- On the first page, the columns count grids. *Wrong* is those with a wrong letter in the entry,
  *Blank* those with a blank, and *Missed* those with either. Beside a contestant or an answer, the
  counts are of squares.
- An answer is *defensible* in a grid when every entry that it changes there is in the word list. If a
  crossing word has another wrong letter, the entry through that letter has to be in the list too, and
  so on. Whether the words suit their clues is for the judges.
- In a grid, wrong letters are on red, blanks are `_` on yellow, and the chosen entry is underlined.

## Files
The first operand is a round's folder, and the second is the word list. All are UTF-8 text, in either
case. [sample/](sample) has one of each.

| File | What it holds |
|-|-|
| ROUND/solution.txt | A line for each row, with a letter or a digit for each white square and `#` for a black one. It has no numbers |
| ROUND/clues.txt | The headings `Across` and `Down`, and under each a line such as `17. A clue` for every entry |
| ROUND/grids/NAME.txt | The grid of the contestant NAME, written like the solution, with `.` or `_` for a blank |
| WORDS | A word or a phrase on each line. Spaces and punctuation are ignored, and so are a score after `;` or a tab, and lines that begin with `#` |

If a file doesn't fit the puzzle, the program says what's wrong with it, and exits with 1.

## What's proved
- A contestant's count of wrong squares is the number of squares in which they wrote a letter that
  isn't the solution's, so each counts once. Their blanks are counted apart from those.
- A grid that has been read is accepted exactly when it has the solution's size and black squares.
- An alternative is called defensible only if every entry that it changes is in the word list, and a
  word with a blank never is. It's refused only over an entry that it changes and that isn't listed.
  An answer's count of defensible grids follows those verdicts.
- When the words written in an entry are grouped into answers, each contestant is counted once, for
  the word that they wrote, and no word is split in two.

## What's only tested
Reading the files, looking a word's spelling up in the list, finding and numbering the entries, the
totals for an entry or a round, the list of crossing words, filtering, sorting and all that's drawn.
The numbering and the verdicts are compared with plain models on every pattern of some small grids.
A script browses 2,000 grids of 21 by 21 with a list of 500,000 words, which load in a few seconds.

The runtime lets the program read only the folder and the file that you name, and write no file.
