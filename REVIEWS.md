# Reviews

## 2027-01-07, at 293c487
**No bug found.**

### What was tried
All of it was on the built program, in a terminal or with `--results`.
- 195 generated rounds, some with unchecked squares or letters such as ß, İ, Σ and 中, with rulings made on
  all three pages. The answers, verdicts, hearings and CSV all matched a separate model.
- 48 sessions of 1,500 random keys, clicks and resizes, with control characters in clues and names. None
  panicked. Also keys typed ahead, a paste, and words of 15 to 25 letters on a screen of 60 by 16.
- The rulings file: cut at every byte, damaged, deleted or replaced while in use, shared by two judges,
  reached through links, in a missing folder, and confused with the word list. A full disk and another
  user's file weren't tried.
- Grids whose names have quotes, line breaks or bytes that aren't UTF-8, and a linked round or grid.
- 10,000 grids of 21 by 21 with 500,000 words. Loading, `--results` and opening 27,488 hearings took about
  1.5 s each, and no other key took more than 0.05 s.

### For the owner to decide
Each of these was seen, and could hurt a user, but follows README.md or NOTES.md. They start from the sample.
1. **Rulings can vanish with no warning if the file goes back in time.** Accept `19A GEL, 15D ELL`, copy the
   file, accept `1A GAP, 1D GEL`, and put the copy back, as a syncing folder might. After the next ruling,
   GAP is undecided on the screen too. Likewise, if a shared file is deleted, the next judge to rule writes
   only the rulings on their own screen, and the other judge's are lost. Should a save say when rulings that
   were on the screen have changed?
2. **`u` doesn't undo a ruling that this judge hasn't seen yet.** Two judges open 19-Across with one file.
   The first accepts GEL, and then the second presses `u` on it. The second's screen says undecided, but
   the file still has it accepted. `r` would have replaced it. Should `u` read the file too?
3. **Rejecting an unfinished answer takes a square from someone else.** Accept TAP in 11-Across, and Hugo
   Brandt is `1,0,1,no`. Reject Lou Whitby's SHEPA__ in 4-Down, and Hugo, who wrote SHEPANG, is `2,0,0,no`.
   This is the open question in NOTES.md.
4. **A grid can be perfect with an answer that's shown as rejected.** Accept the hearing with EXL, and
   reject GEL in 19-Across. Farid Aziz wrote GEL and is `0,0,2,yes`. The other way round, he wrote both NIX
   and GEL, and accepting both leaves him `1,0,1,no`. The overlap rule is settled, but should the answer's
   page say that some of its writers are treated differently?
5. **One stray line in the word list hides a defensible answer.** With `gel,50` in place of `gel`, 19-Across
   and 1-Across have no defensible grids, and there's no warning. Nor is there for a whole list like `50 gel`.
6. **A contestant whose name begins with a dot is left out.** `.38 Special.txt` is missing from the results,
   with no warning.
7. **A rulings file can be made in grids/,** and the round is then refused at the next start, since it's read
   as a grid.

Smaller things: names are sorted with their `.txt`, so Ann comes after Ann Lee and Ann-Marie. And at 60
columns, a word of 21 letters is cut in the table of crossing words, which can hide its wrong letter.

## 2027-01-07, a second review, at 98cebaf
**One bug found.** It needs two judges and a disk error at the same moment.

### Bug: one judge's failed save erases a ruling that another judge was shown as saved
**Input.** Two judges share a rulings file, and both accept GEL while the first one's disk is slow to report
an error. In two terminals, with no tmp/r.txt yet:

    strace -f -o /dev/null -e inject=fsync:error=EIO:delay_enter=3s:when=2 \
      tmp/main sample/round sample/words.txt tmp/r.txt
    tmp/main sample/round sample/words.txt tmp/r.txt

The first command has one sync fail after three seconds, and the second judge's disk is sound. Press Enter in
both, to open 19-Across. Press `a` in the first, and within three seconds press `a` in the second. Wait for
the first one's message, and then run `--results` on that file.

**The right answer.** The second judge's screen shows GEL as accepted, so the file has to keep
`accepted 19A GEL, 15D ELL`, with Ben Ortiz at `0,0,1,yes` and six perfect grids. Rule 11 in NOTES.md is that
"a ruling that's shown as made is saved", and README.md lists as tested that no ruling that was shown is lost
to a failing disk or to another judge who shares the file.

**What it did.** The file had the ruling after the second judge's key, and had lost it once the first judge was
told "The ruling can't be saved, so it wasn't made". The second screen still said accepted, with no warning.
`--results` gave `Ben Ortiz,1,0,0,no`, and three perfect grids. At the second judge's next ruling, GEL went back
to undecided on their screen, again with no warning. It happened in all six tries, with and without an earlier
ruling in the file. When the second judge accepted a different alternative, that ruling was kept.

### What else was tried
All of it was on the built program, where the first review hadn't looked.
- Saves that fail at the write, at either sync or at the rename: a full disk, a quota, denied access and disk
  errors, all injected by strace, and a real limit on a file's size. Also SIGKILL at each of those steps, and
  SIGTERM, SIGHUP and Ctrl-C during a save. With one judge, no earlier ruling was lost without a warning.
- Five programs making 61 changes each to one file at once, and one judge stalled for eight seconds in a save.
- A rulings file with another owner and group, which a save keeps. This was as root, so real refusals for
  lack of permission weren't tried.
- Operands that are missing, pipes, devices or folders, and results printed to a full or closed output.
- Ctrl-Z, NO_COLOR, the mouse wheel, function and keypad keys, terminal replies, and punctuation in a filter.
- Grids and clues that are cut short or doubled, or have CR, CR LF or a byte-order mark, and a round in grids/.
- 5,000 rulings on 2,000 grids of 21 by 21. `--results` took 0.4 s, and no key took longer.

### For the owner to decide
These follow README.md or NOTES.md, but could hurt a user. The numbers go on from the first review's.

8. **Leaving out the word list gives the scorers figures with no rulings.** Accept GEL, and run
   `tmp/main sample/round tmp/r.txt --results`. It's an easy slip, since the results don't depend on the word
   list. The rulings file is taken for one, and the program prints three perfect grids in place of six, with no
   warning and exit code 0. Without `--results`, the round opens with nothing defensible. Should a rulings file
   be refused as a word list?
9. **`u` clears the warning that the file may have a ruling, and leaves the ruling there.** Run under strace
   with `-e inject=fsync:error=EIO:when=2..3`, and press `h` and `a`. The screen warns that the file may have
   the ruling all the same. Press `u` to be rid of it. The warning goes and every row is undecided, but the file
   has GEL accepted, and `--results` calls Ben Ortiz perfect. This is like 2, but needs only one judge.
10. **Two judges who share the file by a hard link are parted at the first save.** After `ln r.txt r2.txt`, a
    ruling in one never reaches the other, and neither judge is told.
11. **A letter from another alphabet is a wrong square that looks right.** A perfect grid that's typed with a
    Cyrillic А for each A has five wrong squares, and there's no warning.

Smaller things: if the window shrinks from 80 columns to 60 in a list of answers, the headings are shortened
but their columns stay wide, so GEL's verdict is cut to "defensible i…" until the list is opened again. At 60
columns, the first page's title is "most of…" for both the wrong and the blank order, and a large round's total
of blanks can be cut. Alt-a on an answer's page goes back and then accepts that answer.
