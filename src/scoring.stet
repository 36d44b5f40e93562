// What the rulings do to a contestant's grid.
part proofs/scoring

import ./alternative { Alternative, changes, covers, has_letters }
import ./contestant { Contestant, is_marked }
import ./grid { Grid }
import ./marking { blanks, has_shape_of, is_wrong_letter, mark, wrong_letters }
import ./puzzle { Entry, EntryId, Puzzle }
import ./rulings { Rulings }

// Numbers of squares. `wrong` counts just those that remain.
pub data Score { wrong: Size, blank: Size, forgiven: Size }

pub fn Score.is_perfect(self) -> Bool { @wrong == 0 and @blank == 0 }

pub fn score(puzzle: Puzzle, rulings: Rulings, contestant: Contestant) -> Score {
  proved require is_marked(contestant, puzzle.solution)

  // **The remaining and the forgiven squares add up to those that they got wrong.**
  claim result.wrong + result.forgiven
    == wrong_letters(puzzle.solution.squares, contestant.grid.squares)
  claim result.blank == blanks(contestant.grid.squares)
  claim result.forgiven == forgiven_squares(puzzle, rulings, contestant.grid).size

  // **A grid is perfect only if each entry has the solution's word or an accepted alternative's.**
  claim if result.is_perfect() {
    every entry in puzzle.entries { has_allowed_word(puzzle, rulings, contestant.grid, entry) }
  }

  forgiven = forgiven_squares(puzzle, rulings, contestant.grid).size
  spec taken = taken_alternatives(puzzle, rulings, contestant.grid)
  prove if forgiven == contestant.errors.wrong and contestant.errors.blank == 0 {
    every entry in puzzle.entries { has_allowed_word(puzzle, rulings, contestant.grid, entry) }
  } by {
    all_forgiven(puzzle, contestant.grid, taken)
    prove every id, entry in puzzle.entries {
      has_allowed_word(puzzle, rulings, contestant.grid, entry)
    } by {
      word_is_allowed(puzzle, rulings, contestant.grid, taken, id)
    }
  }

  Score { wrong: contestant.errors.wrong - forgiven, blank: contestant.errors.blank, forgiven }
}

// Returns their positions, in reading order.
pub fn forgiven_squares(puzzle: Puzzle, rulings: Rulings, grid: Grid) -> List<Size> {
  require grid.squares.size == puzzle.solution.squares.size

  // **Only a wrong letter is forgiven, once, and only by an accepted alternative.**
  claim result.all_distinct(position => position)
  claim every position in result {
    is_wrong_at(puzzle, grid, position) and any accepted, _ in rulings.made {
      applies(rulings, grid, accepted) and covers(accepted, position)
    }
  }

  // They're just the wrong letters in the squares of the alternatives that are taken.
  claim result == range_list(0, grid.squares.size).filter(
    position => is_forgiven_at(puzzle, grid, taken_alternatives(puzzle, rulings, grid), position)
  )

  taken = taken_alternatives(puzzle, rulings, grid)
  covered = squares_of(taken)
  var forgiven = List<Size>()
  for position, square in grid.squares {
    invariant forgiven
      == range_list(0, position).filter(at => is_forgiven_at(puzzle, grid, taken, at))

    is_forgiven =
      mark(puzzle.solution.squares[position], square) is :wrong and covered.has(position)
    prove is_forgiven == is_forgiven_at(puzzle, grid, taken, position)
    if is_forgiven { forgiven.push(position) }
  }

  forgiven
}

fn squares_of(alternatives: [Alternative]) -> Set<Size> {
  claim every position: Size {
    result.has(position) == alternatives.any(each => covers(each, position))
  }

  Set.of(alternatives.flat_map(each => each.letters).map(letter => letter.position))
}

// Two alternatives that change the same entry may make nonsense together, so only one is taken.
fn taken_alternatives(puzzle: Puzzle, rulings: Rulings, grid: Grid) -> List<Alternative> {
  claim every each in result { applies(rulings, grid, each) }
  claim are_apart(puzzle, result)

  // None is passed over except for one that shares an entry with it, and has as many squares or
  // more.
  claim every accepted, _ in rulings.made {
    if applies(rulings, grid, accepted) { is_taken_or_displaced(puzzle, result, accepted) }
  }

  without_overlaps(puzzle, accepted_in(rulings, grid))
}

// Returns the accepted alternatives that the grid has, most squares first, and ties in reading
// order.
fn accepted_in(rulings: Rulings, grid: Grid) -> List<Alternative> {
  claim every each in result { applies(rulings, grid, each) }
  claim every accepted, _ in rulings.made {
    if applies(rulings, grid, accepted) { result.has(accepted) }
  }

  claim is_largest_first(result)

  rulings.made.keys()
    .filter(each => rulings.on(each) is :accepted and each.is_in(grid))
    .sorted_by(each => each.reading_order())
    .sorted_by(each => -each.letters.size)
}

// Passes over each candidate that shares an entry with one that's already taken.
fn without_overlaps(puzzle: Puzzle, candidates: [Alternative]) -> List<Alternative> {
  proved require is_largest_first(candidates)
  claim every each in result { candidates.has(each) }
  claim are_apart(puzzle, result)
  claim every candidate in candidates { is_taken_or_displaced(puzzle, result, candidate) }

  var taken = List<Alternative>(), changed = Set<EntryId>()
  for done, candidate in candidates {
    invariant every each in taken { candidates[..done].has(each) }
    invariant every id in 0..puzzle.entries.size {
      changed.has(id) == any each in taken { changes(puzzle, each, id) }
    }

    ids = candidate.entries(puzzle)
    if ids.any(id => changed.has(id)) { continue }

    changed.extend(ids)
    taken.push(candidate)
  }

  taken
}

spec fn is_largest_first(alternatives: [Alternative]) -> Bool {
  every j in 0..alternatives.size {
    every i in 0..j { alternatives[i].letters.size >= alternatives[j].letters.size }
  }
}

spec fn is_wrong_at(puzzle: Puzzle, grid: Grid, position: Int) -> Bool {
  0 <= position < grid.squares.size
    and position < puzzle.solution.squares.size
    and is_wrong_letter(puzzle.solution.squares[position], grid.squares[position])
}

spec fn is_forgiven_at(puzzle: Puzzle, grid: Grid, taken: [Alternative], position: Int) -> Bool {
  is_wrong_at(puzzle, grid, position) and taken.any(each => covers(each, position))
}

// Whether the alternative is accepted, and the grid has it.
spec fn applies(rulings: Rulings, grid: Grid, alternative: Alternative) -> Bool {
  rulings.made.get(alternative) is some(:accepted) and has_letters(grid, alternative)
}

spec fn share_entry(puzzle: Puzzle, a: Alternative, b: Alternative) -> Bool {
  any id in 0..puzzle.entries.size { changes(puzzle, a, id) and changes(puzzle, b, id) }
}

spec fn are_apart(puzzle: Puzzle, alternatives: [Alternative]) -> Bool {
  every a in alternatives {
    every b in alternatives { a == b or not share_entry(puzzle, a, b) }
  }
}

spec fn is_taken_or_displaced(puzzle: Puzzle, taken: [Alternative], accepted: Alternative) -> Bool {
  any each in taken {
    each == accepted
      or (share_entry(puzzle, each, accepted) and each.letters.size >= accepted.letters.size)
  }
}

spec fn has_allowed_word(puzzle: Puzzle, rulings: Rulings, grid: Grid, entry: Entry) -> Bool {
  (every position in entry.positions { is_right_at(puzzle, grid, position) })
    or any accepted, _ in rulings.made {
      applies(rulings, grid, accepted) and differs_only_by(puzzle, grid, entry, accepted)
    }
}

// Whether the entry is right in every square that isn't one of the alternative's.
spec fn differs_only_by(
  puzzle: Puzzle,
  grid: Grid,
  entry: Entry,
  alternative: Alternative,
) -> Bool {
  every position in entry.positions {
    covers(alternative, position) or is_right_at(puzzle, grid, position)
  }
}

spec fn is_right_at(puzzle: Puzzle, grid: Grid, position: Int) -> Bool {
  grid.squares.get(position) == puzzle.solution.squares.get(position)
}
