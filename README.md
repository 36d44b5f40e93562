# Wrong Squares Browser

A full-screen terminal program for crossword judges. It takes you from a puzzle to its most missed
entries, the wrong answers that were given, what those did to the crossing words, and the grids that
have them. A word list picks out the alternatives that may deserve a hearing.

    stet build
    tmp/main sample/round sample/words.txt

In the sample, press Enter three times. That opens 19-Across, then GEL, which six contestants wrote
for GEM, and then the first of their grids.

## Keys
| Key | What it does |
|-|-|
| Up, Down, Page Up, Page Down, Home, End | Move in a list |
| Enter or Right | Open the entry, the answer or the grid |
| Escape, Left or Backspace | Go back |
| / | Filter the entries by words of a clue or a solution, or by `17`, `17A`, `across` or `down`. Enter keeps the filter, and Escape clears it |
| d | List only the entries that have a defensible answer |
| s | Sort by missed, by wrong, by blank or by number |
| Tab | Move to the crossing words on an answer's page, or to the clue and verdict on a grid's |
| n, p | Show the next or the previous grid that has the answer |
| q | Quit |

## Reading the screen
- On the first page, the columns count grids. *Wrong* is those with a wrong letter in the entry,
  *Blank* those with a blank, and *Missed* those with either. Beside a contestant or an answer, the
  counts are of squares.
- An answer is *defensible* in a grid when every entry that it changes there is in the word list. If a
  crossing word has another wrong letter, the entry through that letter has to be in the list too, and
  so on. Whether the words suit their clues is for the judges.
- In a table, a word's wrong letters are red and underlined.
- In a grid, wrong letters are on red, blanks are `_` on yellow, and the chosen entry is underlined.

## Files
The first operand is a round's folder, and the second is the word list. All are UTF-8 text, in either
case. [sample/](sample) has one of each.

| File | What it holds |
|-|-|
| ROUND/solution.txt | A line for each row, with a letter or a digit for each white square and `#` for a black one. It has no numbers |
| ROUND/clues.txt | The headings `Across` and `Down`, and under each a line such as `17. A clue` for every entry |
| ROUND/grids/NAME.txt | The grid of the contestant NAME, written like the solution, with `.` or `_` for a blank |
| WORDS | A word or a phrase on each line. Spaces, punctuation and symbols are ignored, and so are a score after `;` or a tab, and lines that begin with `#` |

If a file doesn't fit the puzzle, the program says what's wrong with it, and exits with 1.

A square holds one character. To transcribe a rebus, choose a digit that the puzzle doesn't use, and write
it for that square in the solution, in each grid that has the rebus right, and in the list's words. If 1
stands for HEART, then SWEETHEART is `SWEET1`. Where a contestant wrote something else there, use another
character.

### Word lists in other formats
The program doesn't guess at other formats, such as `gel,50`, `gel 50` or `gel/SM`. It refuses them, by
one rule:

- Only lines that give a word count. Comments and empty lines don't, and nor do spaces and tabs at either
  end of a line.
- A line is *doubtful* if it has no semicolon or tab, and it either has a comma or a slash, or ends in
  digits that have a space, a punctuation mark or a symbol just before them.
- If more than half of the lines that count are doubtful, the list is refused, with exit code 1. The
  message says how many are doubtful, and shows the first with its line number.

To mend the list, put a semicolon between each word and whatever follows it, as in `gel;50`. A phrase can
end in one, as in `Apollo 13;`.

**Where half of the lines or fewer are in another format, they're read as phrases, with no warning.** So
`Apollo 13` lists APOLLO13 and `AC/DC` lists ACDC, but a stray `gel,50` lists GEL50, and not GEL. Nor is
there a warning for a format whose lines aren't doubtful, such as `50 gel`.

## What's proved
The proofs begin with the squares that were read from the files, and end with the figures that are
handed to the screens. They're about calls that return, so they don't rule out a panic.

- **Numbering.** The entries are just the whole runs of two or more white squares, each with the
  number that it would have in print, and they're in the order of the clues.
- **Loading.** The check on a grid passes exactly when it has the solution's size and black squares. A
  round that loads has only such grids, and one contestant for each name in the listed folder that
  doesn't begin with a dot. That this folder is grids/, and that a sound round does load, are only tested.
- **Squares.** A contestant's count of wrong squares is the number of squares in which they wrote a
  letter that isn't the solution's, so each counts once. Their blanks are counted apart from those. The
  same goes for an answer's squares, and for the round's totals. The perfect grids are those that equal
  the solution.
- **The word list.** A word is listed exactly when some line of the list gives just its letters, so one
  with a blank never is. A list is refused for its format exactly when more than half of the lines that
  give a word are doubtful, and never if each of them has a semicolon. Where a line ends, which letters it
  gives, whether it's doubtful, and what the refusal says, are only tested.
- **Verdicts.** An alternative is called defensible exactly when every entry that it changes is listed.
  The verdict names just those entries, or else one of them that isn't listed.
- **Answers.** Each word that was written in an entry is one answer, and the most frequent comes first.
  An answer lists just those who wrote it, each once, and is flagged in just those grids where it's
  defensible.
- **Missed, Wrong, Blank and Defensible** are the numbers of grids in which the entry differs from the
  solution, has a wrong letter, has a blank, and has a defensible alternative.
- **Crossing words.** An answer's are just the words that its grids have through its wrong and blank
  squares, each given once, with the number of those grids that have it.
- **The list of entries** has each one that matches the filter, once, and under `d` just those of them
  that are defensible in some grid. It's in the chosen order, with ties in the order of the clues.
  Whether an entry matches the filter's words is only tested.

The compiler checks that the program's only use of files is to read them. The runtime lets it read only
the folder and the file that you name.

## What's only tested
- Which file is read for what, turning its text into squares, clues and spellings, giving each entry
  its own clue and each contestant the squares of their own file, and the messages about bad files.
- The order of answers that tie, of an answer's grids and of its crossing words, and which answer is
  called the commonest wrong one, which an entry opens on.
- The keys, and all that's drawn. That includes which figure goes in which column, the Listed column,
  the wording of verdicts, the colors, and the entries that are listed beside a grid. Each page's tables
  are compared with a plain model (src/model.tests) on generated rounds of one 3 by 3 puzzle.
- Size and speed. A script browses 2,000 grids of 21 by 21 with a list of 500,000 words, which load in
  a few seconds, and checks that the same list is refused as CSV.
