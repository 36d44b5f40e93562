# Notes

## Open questions
- **What is "an alternative" when a contestant also changed the crossing word elsewhere?** We judge
  what each contestant really wrote. An alternative is a wrong answer together with the wrong letters
  that are tied to it: those in the words that cross its wrong squares, those in the words that cross
  *them*, and so on. So a corner that was refilled with real words is found, and one answer can be
  defensible in some grids and not in others. The other reading, which puts the answer alone into the
  solution, would flag it for a contestant whose crossing word is nonsense.
- **Does a blank square make an entry "missed"?** We say yes, but the grids with a wrong letter and
  the grids with a blank are shown in columns of their own, and the list can be sorted by either.
- **Do puzzles have rebus squares?** The spec names no file formats. In ours a square holds one letter
  or digit, so a rebus has to be transcribed as one character, and spelled that way in the word list.
- **Which word lists will the judges use?** In ours only `;` or a tab ends a word, and other marks are
  ignored, since phrases have them too (`Yes, dear`, `Apollo 13`, `AC/DC`). So other formats are misread
  with no warning. `CAT,50` and `CAT 50` list CAT50, and then nothing is defensible. A spelling checker's
  `cat/S` lists CATS, and `Ke$ha` lists KEHA. The alternative is to take a number at the end of a line as
  a score, which would misread `Apollo 13`, or to have the judges name the format.

## Rules that must always hold
1. A wrong square counts once for a contestant, although it spoils two entries.
2. A blank square is never counted as a wrong letter, nor a wrong letter as a blank.
3. An alternative is flagged as defensible only when every entry it changes is in the word list, and
   one that passes that test is never overlooked.
4. The entries have the numbers that they'd have in the printed puzzle.
5. Under each clue, every contestant is counted once, for the answer that they wrote.
6. No grid is left out or guessed at: if a file doesn't fit the puzzle, the judges are told.
7. Browsing never changes a file.

## Other rules
- An entry is a whole run of two or more white squares. A white square that's in no entry still counts
  in a contestant's totals.
- Every entry needs exactly one clue, which may be empty. A clue for a number that the grid doesn't
  have is refused.
- Spaces and empty lines in a grid are ignored, so a space is never a blank square.
- Accents count: CAFÉ in the word list doesn't make CAFE a word. Nor does CO₂ make CO or CO2 one, and a
  word with � for a lost letter matches nothing.
- ß and ẞ are one letter, which isn't SS. The capital of i is I, so a Turkish İ has to be typed as İ.
- A line of the word list may end in LF, CR LF, a lone CR or any other of Unicode's line breaks. Spaces
  and invisible characters may come before a comment's #.
- The solution's own words aren't added to the word list.
- A blank in an entry that an alternative changes makes it indefensible in that grid. Errors that no
  wrong letter ties to it make no difference.
- In grids/, names that begin with a dot are ignored, and any other that doesn't end in .txt is
  refused. All the bad grids are reported together.
- A round with no grids is refused, and so is a word list with no words.
- Entries that tie are in the order of the clues, and answers that tie are in alphabetical order. An
  answer's defensible grids come first, and otherwise grids are in the order of their files' names.
- The correct answer is listed among the others, but an entry opens on its commonest wrong one.
- A filter finds the entries that match all of its words, in either case. While it's typed, Up and Down
  move in the list.
- The pages need a screen of 60 by 16 or more. Above a table, a clue is cut to four rows, and it can be
  read whole beside a grid.
- The files are read once, so a corrected grid shows only after a restart.
