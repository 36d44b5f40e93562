# Reviews

## 2027-01-07, at 293c487
**No bug found.**

### What was tried
All of it was on the built program, in a terminal or with `--results`.
- 195 generated rounds, some with unchecked squares or letters such as ß, İ, Σ and 中, with rulings made on
  all three pages. The answers, verdicts, hearings and CSV all matched a separate model.
- 48 sessions of 1,500 random keys, clicks and resizes, with control characters in clues and names. None
  panicked. Also keys typed ahead, a paste, and words of 15 to 25 letters on a screen of 60 by 16.
- The rulings file: cut at every byte, damaged, deleted or replaced while in use, shared by two judges,
  reached through links, in a missing folder, and confused with the word list. A full disk and another
  user's file weren't tried.
- Grids whose names have quotes, line breaks or bytes that aren't UTF-8, and a linked round or grid.
- 10,000 grids of 21 by 21 with 500,000 words. Loading, `--results` and opening 27,488 hearings took about
  1.5 s each, and no other key took more than 0.05 s.

### For the owner to decide
Each of these was seen, and could hurt a user, but follows README.md or NOTES.md. They start from the sample.
1. **Rulings can vanish with no warning if the file goes back in time.** Accept `19A GEL, 15D ELL`, copy the
   file, accept `1A GAP, 1D GEL`, and put the copy back, as a syncing folder might. After the next ruling,
   GAP is undecided on the screen too. Likewise, if a shared file is deleted, the next judge to rule writes
   only the rulings on their own screen, and the other judge's are lost. Should a save say when rulings that
   were on the screen have changed?
2. **`u` doesn't undo a ruling that this judge hasn't seen yet.** Two judges open 19-Across with one file.
   The first accepts GEL, and then the second presses `u` on it. The second's screen says undecided, but
   the file still has it accepted. `r` would have replaced it. Should `u` read the file too?
3. **Rejecting an unfinished answer takes a square from someone else.** Accept TAP in 11-Across, and Hugo
   Brandt is `1,0,1,no`. Reject Lou Whitby's SHEPA__ in 4-Down, and Hugo, who wrote SHEPANG, is `2,0,0,no`.
   This is the open question in NOTES.md.
4. **A grid can be perfect with an answer that's shown as rejected.** Accept the hearing with EXL, and
   reject GEL in 19-Across. Farid Aziz wrote GEL and is `0,0,2,yes`. The other way round, he wrote both NIX
   and GEL, and accepting both leaves him `1,0,1,no`. The overlap rule is settled, but should the answer's
   page say that some of its writers are treated differently?
5. **One stray line in the word list hides a defensible answer.** With `gel,50` in place of `gel`, 19-Across
   and 1-Across have no defensible grids, and there's no warning. Nor is there for a whole list like `50 gel`.
6. **A contestant whose name begins with a dot is left out.** `.38 Special.txt` is missing from the results,
   with no warning.
7. **A rulings file can be made in grids/,** and the round is then refused at the next start, since it's read
   as a grid.

Smaller things: names are sorted with their `.txt`, so Ann comes after Ann Lee and Ann-Marie. And at 60
columns, a word of 21 letters is cut in the table of crossing words, which can hide its wrong letter.
