const solution = "CAT\nO#O\nWET"

fn errors_in(text: Str) -> Errors {
  expected = Grid.parse(solution)
  grid = Grid.parse(text)
  check_shape(expected, grid)
  count_errors(expected.squares, grid.squares)
}

test errors_in {
  "cat\no#o\nwet" => Errors { wrong: 0, blank: 0 }
  "BAT\nO#O\nWET" => Errors { wrong: 1, blank: 0 }
  "CUT\nO#O\nWET" => Errors { wrong: 1, blank: 0 }
  ".AT\nO#O\nWET" => Errors { wrong: 0, blank: 1 }
  "B.T\nO#A\nW.." => Errors { wrong: 2, blank: 3 }
  "...\n.#.\n..." => Errors { wrong: 0, blank: 8 }
}

test "a grid of another shape is refused" {
  (text, message) = each(
    ("CAT\nO#O", "it's 3 wide and 2 high, but the solution is 3 wide and 3 high"),
    ("CATO#OWET", "it's 9 wide and 1 high, but the solution is 3 wide and 3 high"),
    ("CAT\nO.O\nWET", "row 2, column 2: the solution has a black square here"),
    ("CAT\nO#O\nWE#", "row 3, column 3: the solution has a white square here"),
  )
  expect errors_in(text) fails Problem(problem) and problem.message == message
}

// The claim on `count_errors` implies this, unless `wrong_letters` itself has a slip.
test "nobody is charged for more wrong letters than they wrote, or for copying the solution" (
  squares: List<(Square, Square)>,
) {
  (expected, given) = (squares.map(pair => pair.0), squares.map(pair => pair.1))
  expect count_errors(expected, given).wrong <= given.count(square => square is :letter(_))
  expect count_errors(expected, expected).wrong == 0
}
