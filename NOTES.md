# Notes

## Open questions
None.

## Rules that must always hold
1. A wrong square counts once for a contestant, although it spoils two entries.
2. A blank square is never counted as a wrong letter, nor a wrong letter as a blank.
3. An alternative is flagged as defensible only when every entry it changes is in the word list, and
   one that passes that test is never overlooked.
4. The entries have the numbers that they'd have in the printed puzzle.
5. Under each clue, every contestant is counted once, for the answer that they wrote.
6. No grid is left out or guessed at: if a file doesn't fit the puzzle, the judges are told.
7. Browsing never changes a file.
8. A word list in which most lines are doubtful, as README.md defines that, never opens a round. No other
   list is refused for its format, and each of its lines is read the same way, doubtful or not.

## Other rules
The owner has settled the first four.
- An alternative is judged as each contestant really wrote it, with the wrong letters that are tied to
  it: those in the words that cross its wrong squares, those in the words that cross *them*, and so on.
  So one answer can be defensible in some grids and not in others.
- A blank makes an entry missed, and wrong letters and blanks keep columns of their own.
- A square holds one character, so a rebus is transcribed as one.
- The word list has one format. The program refuses others, and doesn't guess at them.
- A line that gives no word, such as `,,` or `;50`, doesn't count for or against a word list. Any space or
  invisible character at either end of a line is left out. In telling whether a line is doubtful, the
  digits, spaces, punctuation and symbols of every script count, but only the plain `,`, `/` and `;`.
- A doubtful line's number counts LF, CR LF and a lone CR, as editors do, and no other line break.
- An entry is a whole run of two or more white squares. A white square that's in no entry still counts
  in a contestant's totals.
- Every entry needs exactly one clue, which may be empty. A clue for a number that the grid doesn't
  have is refused.
- Spaces and empty lines in a grid are ignored, so a space is never a blank square.
- Accents count: CAFÉ in the word list doesn't make CAFE a word. Nor does CO₂ make CO or CO2 one, and a
  word with � for a lost letter matches nothing.
- ß and ẞ are one letter, which isn't SS. The capital of i is I, so a Turkish İ has to be typed as İ.
- A line of the word list may end in LF, CR LF, a lone CR or any other of Unicode's line breaks. Spaces
  and invisible characters may come before a comment's #.
- The solution's own words aren't added to the word list.
- A blank in an entry that an alternative changes makes it indefensible in that grid. Errors that no
  wrong letter ties to it make no difference.
- In grids/, names that begin with a dot are ignored, and any other that doesn't end in .txt is
  refused. All the bad grids are reported together.
- A round with no grids is refused, and so is a word list with no words.
- Entries that tie are in the order of the clues, and answers that tie are in alphabetical order. An
  answer's defensible grids come first, and otherwise grids are in the order of their files' names.
- The correct answer is listed among the others, but an entry opens on its commonest wrong one.
- A filter finds the entries that match all of its words, in either case. While it's typed, Up and Down
  move in the list.
- The pages need a screen of 60 by 16 or more. Above a table, a clue is cut to four rows, and it can be
  read whole beside a grid.
- The files are read once, so a corrected grid shows only after a restart.
