// Finds the entries that an alternative changes in a grid, by following its wrong letters from one
// entry to the next. alternative.stet says what an alternative is.
import ./grid { Grid }
import ./marking { is_wrong_letter, mark }
import ./puzzle { EntryId, Puzzle }

// Returns all the entries that the alternative at `start` changes.
pub fn changed_entries(puzzle: Puzzle, grid: Grid, start: EntryId) -> List<EntryId> {
  require grid.squares.size == puzzle.solution.squares.size, start < puzzle.entries.size

  claim result.has(start) and is_closed(puzzle, grid, result)
  claim every id in result {
    id < puzzle.entries.size and is_changed_with(puzzle, grid, start, id)
  }

  walk(puzzle, grid, start, stops_at: _ => false).reached
}

pub data Walk { reached: List<EntryId>, stopped_at: EntryId? }

// Visits the entries that the alternative at `start` changes, the nearest first. If it doesn't stop
// at one, it has reached them all.
pub fn walk(puzzle: Puzzle, grid: Grid, start: EntryId, stops_at: fn(EntryId) -> Bool) -> Walk {
  require grid.squares.size == puzzle.solution.squares.size, start < puzzle.entries.size

  claim result.reached.has(start)
  claim every id in result.reached {
    id < puzzle.entries.size and is_changed_with(puzzle, grid, start, id)
  }

  claim if result.stopped_at is some(id) {
    result.reached.has(id) and stops_at(id)
  } else {
    is_closed(puzzle, grid, result.reached) and every id in result.reached { not stops_at(id) }
  }

  var reached: List<EntryId> = [start], visited: Size = 0
  while visited < reached.size {
    invariant every id in reached { is_changed_with(puzzle, grid, start, id) }

    // This is why the list is complete once every entry in it has been visited.
    invariant every id in reached[..visited] {
      not stops_at(id) and has_all_tied_to(puzzle, grid, id, reached)
    }

    id = reached[visited]
    if stops_at(id) { return Walk { reached, stopped_at: id } }
    add_new(edit reached, tied_entries(puzzle, grid, id))
    visited += 1
  }

  Walk { reached, stopped_at: none }
}

fn add_new(edit ids: List<EntryId>, more: [EntryId]) {
  claim ids.size >= old ids.size and ids[..old ids.size] == old ids
  claim every id: EntryId { ids.has(id) == ((old ids).has(id) or more.has(id)) }

  for id in more { ids.push_unique(id) }
}

// Returns the entries that run through this one's wrong letters, including itself if it has any.
pub fn tied_entries(puzzle: Puzzle, grid: Grid, id: EntryId) -> List<EntryId> {
  require grid.squares.size == puzzle.solution.squares.size, id < puzzle.entries.size

  claim every other in result { are_tied(puzzle, grid, id, other) }
  claim has_all_tied_to(puzzle, grid, id, result)

  var tied = List<EntryId>()
  for position in puzzle.entries[id].positions {
    if mark(puzzle.solution.squares[position], grid.squares[position]) is :wrong {
      tied.extend(puzzle.entries_at[position])
    }
  }

  tied
}

// Whether the two entries share a square in which the grid has a wrong letter.
pub spec fn are_tied(puzzle: Puzzle, grid: Grid, a: Int, b: Int) -> Bool {
  0 <= a < puzzle.entries.size
    and 0 <= b < puzzle.entries.size
    and any position in puzzle.entries[a].positions {
      puzzle.entries[b].positions.has(position)
        and position < grid.squares.size
        and is_wrong_letter(puzzle.solution.squares[position], grid.squares[position])
    }
}

spec fn has_all_tied_to(puzzle: Puzzle, grid: Grid, id: Int, ids: [EntryId]) -> Bool {
  every other in 0..puzzle.entries.size {
    if are_tied(puzzle, grid, id, other) { ids.has(other) }
  }
}

// Whether no wrong letter leads from one of these entries to an entry that isn't among them.
pub spec fn is_closed(puzzle: Puzzle, grid: Grid, ids: [EntryId]) -> Bool {
  every id in ids { has_all_tied_to(puzzle, grid, id, ids) }
}

// Whether the alternative at `start` changes the entry `id`: no closed group can leave it out.
pub spec fn is_changed_with(puzzle: Puzzle, grid: Grid, start: EntryId, id: EntryId) -> Bool {
  every group: List<EntryId> {
    if group.has(start) and is_closed(puzzle, grid, group) { group.has(id) }
  }
}
