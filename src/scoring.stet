// What the rulings do to a contestant's grid.
import ./alternative { Alternative }
import ./contestant { Contestant }
import ./grid { Grid }
import ./marking { mark }
import ./puzzle { EntryId, Puzzle }
import ./rulings { Rulings }

// Numbers of squares. `wrong` counts just those that remain.
pub data Score { wrong: Size, blank: Size, forgiven: Size }

pub fn Score.is_perfect(self) -> Bool { @wrong == 0 and @blank == 0 }

pub fn score(puzzle: Puzzle, rulings: Rulings, contestant: Contestant) -> Score {
  forgiven = forgiven_squares(puzzle, rulings, contestant.grid).size
  Score { wrong: contestant.errors.wrong - forgiven, blank: contestant.errors.blank, forgiven }
}

// Returns their positions, in reading order.
pub fn forgiven_squares(puzzle: Puzzle, rulings: Rulings, grid: Grid) -> List<Size> {
  letters = taken_alternatives(puzzle, rulings, grid).flat_map(taken => taken.letters)
  covered = Set.of(letters.map(letter => letter.position))
  List.filled_by(grid.squares.size, position => Size(position)).filter(position => {
    mark(puzzle.solution.squares[position], grid.squares[position]) is :wrong
      and covered.has(position)
  })
}

// Two alternatives that change the same entry may make nonsense together, so only one is taken.
fn taken_alternatives(puzzle: Puzzle, rulings: Rulings, grid: Grid) -> List<Alternative> {
  var candidates = List<Alternative>()
  for alternative, ruling in rulings.made {
    if ruling is :accepted and alternative.is_in(grid) { candidates.push(alternative) }
  }

  candidates.sort_by(candidate => (-candidate.letters.size, candidate.reading_order()))

  var taken = List<Alternative>(), changed = Set<EntryId>()
  for candidate in candidates {
    ids = candidate.entries(puzzle)
    if ids.any(id => changed.has(id)) { continue }
    changed.extend(ids)
    taken.push(candidate)
  }

  taken
}
