// A contestant's grid, once it has been checked against the solution and marked.
import ./grid { Grid }
import ./marking { Errors, are_errors_in }

pub type Contestant {
  pub readonly name: Text,
  pub readonly grid: Grid,
  pub readonly errors: Errors,
}

pub fn Contestant.new(name: Str, grid: Grid, solution: Grid) -> Contestant {
  claim succeeds == marking.has_shape_of(solution, grid)

  // The errors are counted over the grid's squares and not over its entries, so **a wrong square
  // counts once.**
  claim if succeeds {
    result.name == name and result.grid == grid and is_marked(result, solution)
  }

  marking.check_shape(solution, grid)
  Contestant { name, grid, errors: marking.count_errors(solution.squares, grid.squares) }
}

// Whether the grid fits this solution, and its errors were counted against it.
pub spec fn is_marked(contestant: Contestant, solution: Grid) -> Bool {
  marking.has_shape_of(solution, contestant.grid)
    and are_errors_in(solution.squares, contestant.grid.squares, contestant.errors)
}
