# Notes

## Rules that must always hold
1. A wrong square counts once for a contestant, although it spoils two entries. A blank square is never
   counted as a wrong letter, nor a wrong letter as a blank.
2. An alternative is flagged as defensible only when every entry it changes is in the word list, and
   one that passes that test is never overlooked.
3. The entries have the numbers that they'd have in the printed puzzle.
4. Under each clue, every contestant is counted once, for the answer that they wrote. The figures, verdicts
   and order in that list, and on an answer's page, are about what was written, whatever the rulings.
5. No grid is left out or guessed at: if a file doesn't fit the puzzle, the judges are told.
6. A word list in which most lines are doubtful, as README.md defines that, never opens a round, and nor
   does one whose first line is a rulings file's heading. No other list is refused for its format, and each
   of its lines is read the same way, doubtful or not.
7. Only a wrong letter is forgiven, once, and only by an accepted alternative. A contestant's remaining and
   forgiven squares add up to those that they got wrong. A grid is perfect only if each entry has the
   solution's word or an accepted alternative's.
8. Browsing never changes a file. Only making or undoing a ruling does, and only the rulings file.
9. After `a`, `r` or `u`, the file has what was asked for, or the screen says why not. A ruling is saved in
   the same way on every page, and one that a judge was shown as made is never lost to anyone's failed save.
10. No ruling that a screen had is dropped or changed without that judge asking for it or being told.
11. Changing the clues, the word list or the grids loses no ruling. A rulings file that's damaged, or was
    made for another solution, is refused and left alone.
12. An answer never shows one ruling while the hearings page shows another for it.

## Other rules

### The round's files
- Spaces and empty lines in a grid are ignored, so a space is never a blank square.
- A white square that's in no entry still counts in a contestant's totals, but is in no alternative, so it
  can't be forgiven.
- Every entry needs exactly one clue, which may be empty. A clue for a number that the grid doesn't
  have is refused.
- In grids/, a name that doesn't end in .txt is refused, unless it begins with a dot. All the bad grids are
  reported together.
- A round with no grids is refused, and so is a word list with no words.

### Words
- Accents count in grids and in the word list: a listed CAFÉ doesn't make CAFE a word. Nor does CO₂ make CO
  or CO2 one, and a word with � for a lost letter matches nothing.
- ß and ẞ are one letter, which isn't SS. The capital of i is I, so a Turkish İ has to be typed as İ.
- The solution's own words aren't added to the word list.
- A blank in an entry that an alternative changes makes it indefensible in that grid. Errors that no
  wrong letter ties to it make no difference.
- A line of the word list may end in LF, CR LF, a lone CR or any other of Unicode's line breaks. A doubtful
  line's number counts only the first three, as editors do.
- Any space or invisible character at either end of a line is left out, even before a comment's #. A line
  such as `,,` or `;50` gives no word.
- In telling whether a line is doubtful, the digits, spaces, punctuation and symbols of every script count,
  but only the plain `,`, `/` and `;`.

### The pages
- Entries that tie are in the order of the clues, and answers that tie are in alphabetical order. An
  answer's defensible grids come first, and otherwise grids are in the order of their files' names.
- In that order, a run of digits in any script goes by its value, and all else by its character code, so
  capitals come first. Names that differ only in leading zeros go by character code too.
- The correct answer is listed among the others, but an entry opens on its commonest wrong one.
- A filter finds the entries that match all of its words. The contestants' filter is matched whole, less any
  spaces at its ends, and doesn't change the totals. While either is typed, Up and Down move in the list.
- In both filters, ø and ł count as accented letters, and æ and œ match ae and oe. The Russian й is a letter of
  its own, and the vowel signs of Hindi or Thai have to match.
- The entries' filter outlasts a visit to another page, but a list of contestants always opens with none.
- The list of those who have an alternative has the same figures and filter as the list of all contestants.
  Its totals are theirs alone.
- A grid starts on the entry of the answer that it was opened from, or on the alternative's first entry, or
  else on the first that it missed. If it was opened by name and missed none, all the entries are listed.
- After `n` or `p` in a grid, going back selects the grid that was shown last.
- An alternative that's listed only for its ruling stays after `u`, until the hearings are opened again.
- Above a table, a clue is cut to four rows, or fewer if a message needs the room, and it can be read whole
  beside a grid. Where the list of answers is short of width, its headings are shortened.

### Messages
- A message stays until another answer or alternative is selected, the page is left, or `a`, `r` or `u`
  succeeds or has another message to give. Moving among an answer's grids or crossing words doesn't clear it.
  One on the hearings page is there again after a visit to that alternative's contestants.
- If no rulings file is named, `u` clears the message on the hearings page, and leaves it on an answer's.
- An answer whose only errors are blanks shows no ruling, and `a`, `r` and `u` say why it can't have one.
- Of the rulings that have changed in the file, the message names the oldest, and cuts its words at 120
  columns. If a save fails, the screen keeps all its rulings, and the next one that succeeds says which have
  changed.

### The rulings file and the results
- Where two judges rule on the same alternative, the later ruling stands. If the file has gone, it's written
  again with the rulings that are on the screen.
- If a save fails after the file was replaced, the earlier rulings are put back. If that fails too, the
  screen warns that the file may have the change.
- A ruling waits for another judge's save to succeed or be taken back, and so do starting the program and
  `--results`, once that save has replaced the file. After five seconds they give up, and say that it's busy.
- If `u` finds nothing to undo in the file, it creates no file and changes none, though it still reports a
  file that's damaged or a disk that's failing.
- An empty rulings file is damaged, and so is one that was edited, apart from its line ends or a
  byte-order mark. A save writes LF and no byte-order mark, and keeps the file's mode.
- A link to a rulings file that's missing is refused at the start.
- The CSV is UTF-8, its lines end in LF, and names are given exactly, even one that a spreadsheet would take
  for a formula.
