import ./fixture

with Fs, Disk, FileInfo, FileControl = fixture.disk_with_round()

fn write(path: Str, text: Str) { Fs.files[path] = copy text.bytes }

fn contestant_names() -> Text {
  read_round("final", "words.txt").contestants.map(contestant => contestant.name).join(" ")
}

// Returns nothing if the round is accepted.
fn refusal_lines() -> List<Text> {
  _ = read_round("final", "words.txt") catch refusal { return refusal.lines }
  []
}

test "a round is read from its folder" {
  round = read_round("final", "words.txt")
  expect round.reports == fixture.small_round().reports
  expect round.clues[0] == "Tom, for one"
  expect contestant_names() == "Abe Bea Cyd Dov Eli Fay Gus"
}

test "hidden files and byte-order marks are ignored" {
  write("final/grids/.DS_Store", "junk")
  write("final/grids/Hal Jr..txt", "\u{feff}CAT\r\nARE\r\nBEN\r\n")
  write("final/clues.txt", "\u{feff}{fixture.clues_text}")
  expect contestant_names() == "Abe Bea Cyd Dov Eli Fay Gus Hal Jr."
}

test "digits in names go by value, among the contestants and among bad grids" {
  for name in ["129 Solver", "13 Solver"] { write("final/grids/{name}.txt", fixture.solution_text) }
  expect contestant_names().starts_with("13 Solver 129 Solver Abe")

  for name in ["129 Solver", "13 Solver"] { write("final/grids/{name}.txt", "") }
  expect refusal_lines() == [
    "final/grids/13 Solver.txt: it has no squares",
    "final/grids/129 Solver.txt: it has no squares",
  ]
}

test "every bad grid is reported" {
  write("final/grids/Abe.txt", "CAT\nARE")
  write("final/grids/Bea.txt~", "CAT\nARE\nBEN")
  write("final/grids/Cyd.txt", "CAT\nA#E\nBEN")
  write("final/grids/Dov.txt", "")
  Fs.files["final/grids/Eli.txt"] = [0xff]
  expect refusal_lines() == [
    "final/grids/Abe.txt: it's 3 wide and 2 high, but the solution is 3 wide and 3 high",
    "final/grids/Bea.txt~: a grid's name has to end in .txt",
    "final/grids/Cyd.txt: row 2, column 2: the solution has a white square here",
    "final/grids/Dov.txt: it has no squares",
    "final/grids/Eli.txt: it isn't UTF-8 text",
  ]
}

test "a bad solution, clue file or word list is named" {
  (path, text, message) = each(
    ("final/solution.txt", "C.T", "row 1, column 2: a solution can't have a blank square"),
    ("final/clues.txt", "Across\n2. Pet", "line 2: the grid has no 2-Across"),
    ("words.txt", "# nothing yet\n", "it has no words"),
  )
  write(path, text)
  expect refusal_lines() == ["{path}: {message}"]
}

test "a missing file is named" {
  path = each("final/solution.txt", "final/clues.txt", "words.txt")
  Fs.files.swap_remove(path)
  expect refusal_lines() == ["{path}: no such file or folder"]
}

test "a round needs a grid" {
  Fs.files.retain((path, _) => not path.starts_with("final/grids/"))
  write("final/grids/.keep", "")
  expect refusal_lines() == ["final/grids: it has no grids"]
}

test "a failing disk never leaves a contestant out" {
  simulate(() => {
    names = contestant_names() catch _ { return }
    expect names == "Abe Bea Cyd Dov Eli Fay Gus"
  })
}
