// Decides whether a contestant's wrong answer deserves a hearing.
//
// A wrong letter changes both entries that run through it, and either of those may hold another
// wrong letter, which changes a third. An *alternative* is all that is tied together in that way.
import ./grid { Grid }
import ./marking { is_wrong_letter, mark }
import ./puzzle { EntryId, Puzzle, written_in }
import ./word_list { WordList, is_in_list }

pub type Verdict =
  // The entry is right, or only has blanks, so it offers no alternative.
  | no_wrong_letter
  // These are all the entries that the alternative changes, and each is in the word list.
  | defensible(List<EntryId>)
  // The alternative changes this entry to something that isn't in the word list. It's the entry
  // that was judged if that one isn't, and otherwise one of the nearest.
  | unlisted(EntryId)

// Judges the alternative that a contestant's grid has at the entry `start`.
pub fn judge(puzzle: Puzzle, words: WordList, grid: Grid, start: EntryId) -> Verdict {
  require grid.squares.size == puzzle.solution.squares.size, start < puzzle.entries.size

  claim (result is :no_wrong_letter) == not are_tied(puzzle, grid, start, start)
  claim (result is :defensible(_)) == is_defensible(puzzle, words, grid, start)

  // **Defensible only when every entry it changes is in the word list.**
  claim if result is :defensible(ids) {
    ids.has(start)
      and is_closed(puzzle, grid, ids)
      and every id in ids { is_listed(puzzle, words, grid, id) }
  }

  // The verdict names no entry that the alternative leaves alone.
  claim if result is :defensible(ids) {
    every id in ids { is_changed_with(puzzle, grid, start, id) }
  }

  // An alternative is never refused over a word that's in the list, or that it doesn't change.
  claim if result is :unlisted(id) {
    not is_listed(puzzle, words, grid, id) and is_changed_with(puzzle, grid, start, id)
  }

  if tied_entries(puzzle, grid, start).is_empty() { return :no_wrong_letter }

  var changed: List<EntryId> = [start], checked: Size = 0
  while checked < changed.size {
    invariant every id in changed { is_changed_with(puzzle, grid, start, id) }

    // This is why the list is complete once every entry in it has been checked.
    invariant every id in changed[..checked] {
      is_listed(puzzle, words, grid, id) and has_all_tied_to(puzzle, grid, id, changed)
    }

    id = changed[checked]
    if not words.has(puzzle.entries[id].word_in(grid)) { return :unlisted(id) }
    add_new(edit changed, tied_entries(puzzle, grid, id))
    checked += 1
  }

  :defensible(changed)
}

// Returns all the entries that the alternative at `start` changes, whether they're listed or not.
pub fn changed_entries(puzzle: Puzzle, grid: Grid, start: EntryId) -> List<EntryId> {
  require grid.squares.size == puzzle.solution.squares.size, start < puzzle.entries.size

  claim result.has(start) and is_closed(puzzle, grid, result)
  claim every id in result {
    id < puzzle.entries.size and is_changed_with(puzzle, grid, start, id)
  }

  var changed: List<EntryId> = [start], checked: Size = 0
  while checked < changed.size {
    invariant every id in changed { is_changed_with(puzzle, grid, start, id) }

    add_new(edit changed, tied_entries(puzzle, grid, changed[checked]))
    checked += 1
  }

  changed
}

fn add_new(edit ids: List<EntryId>, more: [EntryId]) {
  claim ids.size >= old ids.size and ids[..old ids.size] == old ids
  claim every id: EntryId { ids.has(id) == ((old ids).has(id) or more.has(id)) }

  for id in more { ids.push_unique(id) }
}

// Returns the entries that run through this one's wrong letters, including itself if it has any.
fn tied_entries(puzzle: Puzzle, grid: Grid, id: EntryId) -> List<EntryId> {
  require grid.squares.size == puzzle.solution.squares.size, id < puzzle.entries.size

  claim every other in result { are_tied(puzzle, grid, id, other) }
  claim has_all_tied_to(puzzle, grid, id, result)

  var tied = List<EntryId>()
  for position in puzzle.entries[id].positions {
    if mark(puzzle.solution.squares[position], grid.squares[position]) is :wrong {
      tied.extend(puzzle.entries_at[position])
    }
  }

  tied
}

// Whether the two entries share a square in which the grid has a wrong letter.
pub spec fn are_tied(puzzle: Puzzle, grid: Grid, a: Int, b: Int) -> Bool {
  0 <= a < puzzle.entries.size
    and 0 <= b < puzzle.entries.size
    and any position in puzzle.entries[a].positions {
      puzzle.entries[b].positions.has(position)
        and position < grid.squares.size
        and is_wrong_letter(puzzle.solution.squares[position], grid.squares[position])
    }
}

spec fn has_all_tied_to(puzzle: Puzzle, grid: Grid, id: Int, ids: [EntryId]) -> Bool {
  every other in 0..puzzle.entries.size {
    if are_tied(puzzle, grid, id, other) { ids.has(other) }
  }
}

// Whether no wrong letter leads from one of these entries to an entry that isn't among them.
pub spec fn is_closed(puzzle: Puzzle, grid: Grid, ids: [EntryId]) -> Bool {
  every id in ids { has_all_tied_to(puzzle, grid, id, ids) }
}

// Whether the alternative at `start` changes the entry `id`: no closed group can leave it out.
pub spec fn is_changed_with(puzzle: Puzzle, grid: Grid, start: EntryId, id: EntryId) -> Bool {
  every group: List<EntryId> {
    if group.has(start) and is_closed(puzzle, grid, group) { group.has(id) }
  }
}

pub spec fn is_listed(puzzle: Puzzle, words: WordList, grid: Grid, id: EntryId) -> Bool {
  id < puzzle.entries.size and is_in_list(words, written_in(puzzle.entries[id], grid))
}

// Whether the entry has a wrong letter, and every entry that its alternative changes is listed.
pub spec fn is_defensible(puzzle: Puzzle, words: WordList, grid: Grid, start: EntryId) -> Bool {
  opaque
  are_tied(puzzle, grid, start, start) and every id in 0..puzzle.entries.size {
    if is_changed_with(puzzle, grid, start, id) { is_listed(puzzle, words, grid, id) }
  }
}
