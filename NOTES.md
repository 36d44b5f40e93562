# Notes

## Open questions
- **What is "an alternative" when a contestant also changed the crossing word elsewhere?** We judge
  what each contestant really wrote. An alternative is a wrong answer together with the wrong letters
  that are tied to it: those in the words that cross its wrong squares, those in the words that cross
  *them*, and so on. So a corner that was refilled with real words is found, and one answer can be
  defensible in some grids and not in others. The other reading, which puts the answer alone into the
  solution, would flag it for a contestant whose crossing word is nonsense.
- **Does a blank square make an entry "missed"?** We say yes, but the grids with a wrong letter and
  the grids with a blank are shown in columns of their own, and the list can be sorted by either.
- **Do puzzles have rebus squares?** The spec names no file formats. In ours a square holds one letter
  or digit, so a rebus has to be transcribed as one character, and spelled that way in the word list.

## Rules that must always hold
1. A wrong square counts once for a contestant, although it spoils two entries.
2. A blank square is never counted as a wrong letter, nor a wrong letter as a blank.
3. An alternative is flagged as defensible only when every entry it changes is in the word list, and
   one that passes that test is never overlooked.
4. The entries have the numbers that they'd have in the printed puzzle.
5. Under each clue, every contestant is counted once, for the answer that they wrote.
6. No grid is left out or guessed at: if a file doesn't fit the puzzle, the judges are told.
7. Browsing never changes a file.
