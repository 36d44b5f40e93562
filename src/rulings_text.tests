import ./fixture { alternative_of, grid_of, small_puzzle }

fn two_rulings() -> Rulings {
  var made = Rulings.new()
  made.set(alternative_of("CAP ARE BEN"), :accepted)
  made.set(alternative_of("CAP ARE BEX"), :rejected)
  made
}

// Later versions have to read this, since judges keep their files.
const saved_text = """
  Rulings made in the Wrong Squares Browser, which refuses this file if it's edited.

  Solution:
  CAT
  ARE
  BEN

  Rulings:
  accepted 1A CAP, 3D PEN
  rejected 1A CAP, 5A BEX, 3D PEX
  Checksum: 74f0d2f8

  """

test "a rulings file is plain text, with any system's line ends" {
  expect format(small_puzzle(), two_rulings()) == saved_text
  expect parse(saved_text.replace("\n", each("\n", "\r\n")), small_puzzle()) == two_rulings()
}

test "any rulings read back as they were" (steps: List<(List<(u8, Char)>, Ruling)>) {
  // This has a row that begins with #, squares that are in one entry, and one that's in none.
  puzzle = Puzzle.new(grid_of("#AB#C DEF## G#HI1"))
  var made = Rulings.new()
  for (slips, ruling) in steps {
    var squares = copy puzzle.solution.squares
    for (choice, char) in slips {
      position = choice % squares.size
      if squares[position] is :black { continue }
      squares[position] = :letter(grid.capital(char) else 'É')
    }

    for found in alternative.all_in(puzzle, Grid { width: 5, squares }) { made.set(found, ruling) }
  }

  expect parse(format(puzzle, made), puzzle) == made
}

test "a file that's cut short, or has a character changed or a line left out, is refused" {
  for at in 0..saved_text.size - 1 {
    expect parse(saved_text[..at], small_puzzle()) fails Problem { .. }
    expect parse("{saved_text[..at]}Q{saved_text[at + 1..]}", small_puzzle()) fails Problem { .. }
  }

  for index in 0..saved_text.lines().size {
    var lines = saved_text.lines()
    lines.remove(index)
    expect parse(lines.join("\n"), small_puzzle()) fails Problem { .. }
  }
}

fn problem_with(text: Str, solution: Str) -> Text {
  _ = parse(text, Puzzle.new(grid_of(solution))) catch problem { return problem.message }
  ""
}

test "a refusal says whether the file is of another kind, damaged or for another solution" {
  expect problem_with(each("", fixture.words_text), "CAT ARE BEN") == "it isn't a rulings file"
  expect problem_with(saved_text.replace("CAT", "COT"), "CAT ARE BEN").starts_with("it's damaged")
  expect problem_with(saved_text, each("CAT ARE BEE", "CAT ARE", "CAT ARE BEN SAD", "CATAREBEN"))
    == "its rulings were made for another solution"
}

test "a line that isn't a new ruling is refused, even with the right checksum" {
  line = each(
    "",
    "accepted",
    "allowed 1A COT, 2D ORE",
    "undecided 1A COT, 2D ORE",
    "accepted 1A CAT",
    "accepted 1A COT",
    "accepted 1A COT, 2D IRE",
    "accepted 1A COTS, 2D ORE",
    "accepted 9A COT, 2D ORE",
    "accepted 1A COT, 5A BEX, 2D ORE, 3D TEX",
    "rejected 1A CAP, 3D PEN",
  )
  lines = opening_lines(small_puzzle().solution) + ["accepted 1A CAP, 3D PEN", line]
  expect problem_with("{lines.join("\n")}\n{checksum_line(lines)}\n", "CAT ARE BEN")
    .starts_with("line 10 ")
}
