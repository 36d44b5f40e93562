// Why a grid with nothing wrong or blank left has no word that the judges haven't accepted.
part of scoring

// If as many squares are forgiven as are wrong, and none is blank, each is right or is forgiven.
proof fn all_forgiven(puzzle: Puzzle, grid: Grid, taken: [Alternative]) {
  require has_shape_of(puzzle.solution, grid), blanks(grid.squares) == 0
  require wrong_letters(puzzle.solution.squares, grid.squares)
    == range_list(0, grid.squares.size)
      .count(position => is_forgiven_at(puzzle, grid, taken, position))
  claim is_all_covered(puzzle, grid, taken)

  prove every position in 0..grid.squares.size {
    if is_wrong_at(puzzle, grid, position) { taken.any(each => covers(each, position)) }
  }
}

spec fn is_all_covered(puzzle: Puzzle, grid: Grid, taken: [Alternative]) -> Bool {
  every position in 0..grid.squares.size {
    is_right_at(puzzle, grid, position) or taken.any(each => covers(each, position))
  }
}

// Only one of the alternatives that were taken can have letters in an entry.
proof fn word_is_allowed(
  puzzle: Puzzle,
  rulings: Rulings,
  grid: Grid,
  taken: [Alternative],
  id: Int,
) {
  require 0 <= id < puzzle.entries.size, has_shape_of(puzzle.solution, grid)
  require is_all_covered(puzzle, grid, taken), are_apart(puzzle, taken)
  require every each in taken { applies(rulings, grid, each) }
  claim has_allowed_word(puzzle, rulings, grid, puzzle.entries[id])

  spec entry = puzzle.entries[id]
  prove every each in taken {
    every position in entry.positions {
      if covers(each, position) { changes(puzzle, each, id) }
    }
  }
}
