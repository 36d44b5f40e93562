// A contestant's grid, once it has been checked against the solution and marked.
import ./grid { Grid }
import ./marking { Errors, is_wrong_letter }

pub type Contestant {
  pub readonly name: Text,
  pub readonly grid: Grid,
  pub readonly errors: Errors,
}

pub fn Contestant.new(name: Str, grid: Grid, solution: Grid) -> Contestant {
  claim succeeds == marking.has_shape_of(solution, grid)

  // The errors are counted over the grid's squares and not over its entries, so **a wrong square
  // counts once.**
  claim if succeeds {
    result.grid == grid
      and result.errors.blank == grid.squares.count(square => square is :blank)
      and result.errors.wrong == range_list(0, grid.squares.size)
        .count(at => is_wrong_letter(solution.squares[at], grid.squares[at]))
  }

  marking.check_shape(solution, grid)
  Contestant { name, grid, errors: marking.count_errors(solution.squares, grid.squares) }
}
