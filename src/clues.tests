import ./grid { Grid }
import ./puzzle { Puzzle }

// This puzzle has 1-Across, 1-Down and 2-Down.
fn clues_in(text: Str) -> List<Text> { parse(text, Puzzle.new(Grid.parse("CAT\nO#O")).entries) }

test "clues are matched to entries by heading and number, in any order" {
  text = "DOWN:\r\n2\t1984 or so\r\n 1. Firm, briefly \r\n\r\nAcross\r\n1 ... and mouse\r\n"
  expect clues_in(text) == ["... and mouse", "Firm, briefly", "1984 or so"]
}

test "a clue can be empty, or be a heading's word" {
  expect clues_in("Across\n1.\nDown\n1\n2. Down") == ["", "", "Down"]
}

test "only the dot after the number is dropped" {
  expect clues_in("Across\n1.... and mouse\nDown\n1. Co.\n2.22") == ["... and mouse", "Co.", "22"]
}

test "clues that don't match the grid are refused" {
  (text, message) = each(
    ("1. Pet", "line 1: expected Across or Down"),
    ("Across\nPet", "line 2: expected a number and a clue"),
    ("Across\n1st pet", "line 2: expected a number and a clue"),
    ("Across\n99999999999999999999 Pet", "line 2: expected a number and a clue"),
    ("Across\n\n2. Pet", "line 3: the grid has no 2-Across"),
    ("Across\n1. Pet\n1. Tom", "line 3: 1-Across already has a clue"),
    ("Across\n1. Pet\nDown\n1. Firm", "2-Down has no clue"),
  )
  expect clues_in(text) fails Problem(problem) and problem.message == message
}
