// Decides whether a contestant's wrong answer deserves a hearing.
//
// A wrong letter changes both entries that run through it, and either of those may hold another
// wrong letter, which changes a third. An *alternative* is all that is tied together in that way.
import ./grid { Grid }
import ./marking { mark }
import ./puzzle { EntryId, Puzzle }
import ./word_list { WordList }

pub type Verdict =
  // The entry is right, or only has blanks, so it offers no alternative.
  | no_wrong_letter
  // These are all the entries that the alternative changes, and each is in the word list.
  | defensible(List<EntryId>)
  // The alternative changes this entry to something that isn't in the word list. It's the entry
  // that was judged if that one isn't, and otherwise one of the nearest.
  | unlisted(EntryId)

// Judges the alternative that a contestant's grid has at the entry `start`.
pub fn judge(puzzle: Puzzle, words: WordList, grid: Grid, start: EntryId) -> Verdict {
  require grid.squares.size == puzzle.solution.squares.size, start < puzzle.entries.size

  if tied_entries(puzzle, grid, start).is_empty() { return :no_wrong_letter }

  var changed: List<EntryId> = [start], checked: Size = 0
  while checked < changed.size {
    id = changed[checked]
    if not words.has(puzzle.entries[id].word_in(grid)) { return :unlisted(id) }
    for other in tied_entries(puzzle, grid, id) { changed.push_unique(other) }
    checked += 1
  }

  :defensible(changed)
}

// Returns the entries that run through this one's wrong letters, including itself if it has any.
fn tied_entries(puzzle: Puzzle, grid: Grid, id: EntryId) -> List<EntryId> {
  var tied = List<EntryId>()
  for position in puzzle.entries[id].positions {
    if mark(puzzle.solution.squares[position], grid.squares[position]) is :wrong {
      tied.extend(puzzle.entries_at[position])
    }
  }

  tied
}
