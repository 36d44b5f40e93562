// Decides whether a contestant's wrong answer deserves a hearing, by the entries that its
// alternative changes. alternative.stet says what an alternative is.
import ./grid { Grid }
import ./puzzle { EntryId, Puzzle, written_in }
import ./ties { are_tied, is_changed_with, is_closed, tied_entries }
import ./word_list { WordList, is_in_list }

pub type Verdict =
  // The entry is right, or only has blanks, so it offers no alternative.
  | no_wrong_letter
  // These are all the entries that the alternative changes, and each is in the word list.
  | defensible(List<EntryId>)
  // The alternative changes this entry to something that isn't in the word list. It's the entry
  // that was judged if that one isn't, and otherwise one of the nearest.
  | unlisted(EntryId)

// Judges the alternative that a contestant's grid has at the entry `start`.
pub fn judge(puzzle: Puzzle, words: WordList, grid: Grid, start: EntryId) -> Verdict {
  require grid.squares.size == puzzle.solution.squares.size, start < puzzle.entries.size

  claim (result is :no_wrong_letter) == not are_tied(puzzle, grid, start, start)
  claim (result is :defensible(_)) == is_defensible(puzzle, words, grid, start)

  // **Defensible only when every entry it changes is in the word list.**
  claim if result is :defensible(ids) {
    ids.has(start)
      and is_closed(puzzle, grid, ids)
      and every id in ids { has_listed_word(puzzle, words, grid, id) }
  }

  // The verdict names no entry that the alternative leaves alone.
  claim if result is :defensible(ids) {
    every id in ids { is_changed_with(puzzle, grid, start, id) }
  }

  // An alternative is never refused over a word that's in the list, or that it doesn't change.
  claim if result is :unlisted(id) {
    not has_listed_word(puzzle, words, grid, id) and is_changed_with(puzzle, grid, start, id)
  }

  if tied_entries(puzzle, grid, start).is_empty() { return :no_wrong_letter }

  // It stops at the first word that isn't listed, since a bad grid can tie every entry together.
  walked =
    ties.walk(puzzle, grid, start, stops_at: id => not words.has(puzzle.entries[id].word_in(grid)))
  if walked.stopped_at is some(id) { return :unlisted(id) }

  prove every id in walked.reached { has_listed_word(puzzle, words, grid, id) }
  :defensible(walked.reached)
}

pub spec fn has_listed_word(puzzle: Puzzle, words: WordList, grid: Grid, id: EntryId) -> Bool {
  id < puzzle.entries.size and is_in_list(words, written_in(puzzle.entries[id], grid))
}

// Whether the entry has a wrong letter, and every entry that its alternative changes is listed.
pub spec fn is_defensible(puzzle: Puzzle, words: WordList, grid: Grid, start: EntryId) -> Bool {
  opaque
  are_tied(puzzle, grid, start, start) and every id in 0..puzzle.entries.size {
    if is_changed_with(puzzle, grid, start, id) { has_listed_word(puzzle, words, grid, id) }
  }
}
