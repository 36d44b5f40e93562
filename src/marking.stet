// Compares what a contestant wrote with the solution, a square at a time.
import ./grid { Grid, Square }
import ./problem { Problem }

pub type Mark = right | wrong | blank

pub fn mark(expected: Square, given: Square) -> Mark {
  claim (result is :wrong) == is_wrong_letter(expected, given)
  claim (result is :blank) == (given is :blank)

  match given {
    :blank => :blank
    :letter(_) if given != expected => :wrong
    else => :right
  }
}

pub spec fn is_wrong_letter(expected: Square, given: Square) -> Bool {
  given is :letter(written) and not (expected is :letter(correct) and correct == written)
}

// Numbers of squares.
pub data Errors { wrong: Size = 0, blank: Size = 0 }

pub fn Errors.is_perfect(self) -> Bool { @wrong == 0 and @blank == 0 }

pub spec fn wrong_letters(expected: [Square], given: [Square]) -> Int {
  range_list(0, given.size)
    .count(at => at < expected.size and is_wrong_letter(expected[at], given[at]))
}

pub spec fn blanks(given: [Square]) -> Int { given.count(square => square is :blank) }

pub spec fn are_errors_in(expected: [Square], given: [Square], errors: Errors) -> Bool {
  expected.size == given.size
    and errors.wrong == wrong_letters(expected, given)
    and errors.blank == blanks(given)
}

// Counts the errors in a word, or in a whole grid.
pub fn count_errors(expected: [Square], given: [Square]) -> Errors {
  require expected.size == given.size

  // **A wrong square counts once,** and **blanks are counted separately.**
  claim are_errors_in(expected, given, result)

  var errors = Errors {}
  for at, square in given {
    match mark(expected[at], square) {
      :wrong => errors.wrong += 1
      :blank => errors.blank += 1
      :right => {}
    }
  }

  errors
}

// Fails unless the grid has the solution's size and black squares.
pub fn check_shape(solution: Grid, grid: Grid) {
  claim succeeds == has_shape_of(solution, grid)

  if grid.width != solution.width or grid.squares.size != solution.squares.size {
    fail Problem {
      message: "it's {grid.width} wide and {grid.height()} high, "
        + "but the solution is {solution.width} wide and {solution.height()} high",
    }
  }

  for position, square in grid.squares {
    should_be_black = solution.squares[position] is :black
    if (square is :black) != should_be_black {
      color = if should_be_black { "black" } else { "white" }
      fail Problem { message: "{grid.place(position)}: the solution has a {color} square here" }
    }
  }
}

pub spec fn has_shape_of(solution: Grid, grid: Grid) -> Bool {
  grid.width == solution.width
    and grid.squares.size == solution.squares.size
    and every at, square in grid.squares { (square is :black) == (solution.squares[at] is :black) }
}
