import ./puzzle { Puzzle }

fn drawn(solution: Str, written: Str, id: Size, size: (Int, Int), forgiven: [Size] = []) -> Frame {
  puzzle = Puzzle.new(Grid.parse(solution))
  var frame = Frame.new(size)
  draw(edit frame, puzzle.solution, Grid.parse(written), puzzle.entries[id], forgiven)
  frame
}

fn rows_of(frame: Frame) -> List<Text> {
  frame.text().lines().map(line => "{line.trim_end()}").filter(line => not line.is_empty())
}

fn letters_where(frame: Frame, matches: fn(Style) -> Bool) -> Text {
  runs = frame.runs().flat_map(row => row).filter(run => matches(run.style))
  runs.map(run => run.text).join("").replace(" ", "")
}

test "wrong letters, blanks and the entry are each marked in their own way" {
  frame = drawn("CAT\nO#O\nWET", "CAP\nO#.\nWXT", 0, (6, 3))
  expect rows_of(frame) == ["C A P", "O ██_", "W X T"]
  expect letters_where(frame, style => style.reverse and style.color == :red) == "PX"
  expect letters_where(frame, style => style.reverse and style.color == :yellow) == "_"
  expect letters_where(frame, style => style.underline) == "CAP"
}

test "with no colors, a wrong letter is bold and a blank in the entry is underlined" {
  frame = drawn("CAT\nO#O\nWET", "C.T\nO#.\nWXT", 0, (6, 3))
  expect letters_where(frame, style => style.reverse and style.bold) == "X"
  expect letters_where(frame, style => style.underline) == "C_T"
}

test "a forgiven letter is green, and with no colors it's still unlike a wrong or a right one" {
  frame = drawn("CAT\nO#O\nWET", "CAP\nO#O\nWXT", 0, (6, 3), forgiven: [2])
  expect letters_where(frame, style => style.color == :green) == "P"
  expect letters_where(frame, style => style.color == :red) == "X"
  expect letters_where(frame, style => style.reverse and not style.bold) == "P"
  expect letters_where(frame, style => style.underline) == "CAP"
}

test "a grid that's one square too large says that it's cut" {
  square = "ABCDEFGHIJKLM\nABCDEFGHIJKLM\nABCDEFGHIJKLM"
  expect rows_of(drawn(square, square, 0, (26, 2))).last() == "rows 1-1, columns 1-13"
  expect rows_of(drawn(square, square, 0, (25, 4))).last() == "rows 1-3, columns 1-12"
}

test "a grid that's too high is scrolled to the entry" {
  tall = "AB\nCD\nEF\nGH\nIJ\nKL"
  expect rows_of(drawn(tall, tall, 0, (30, 4))) == ["A B", "C D", "E F", "rows 1-3, columns 1-2"]
  expect rows_of(drawn(tall, tall, 3, (30, 4))) == ["E F", "G H", "I J", "rows 3-5, columns 1-2"]
  expect rows_of(drawn(tall, tall, 5, (30, 4))) == ["G H", "I J", "K L", "rows 4-6, columns 1-2"]
}

test "a grid that's too wide is scrolled to the entry" {
  wide = "ABCDEFGHIJKLMNOPQRSTUVW#YZ"
  expect rows_of(drawn(wide, wide, 1, (24, 2)))
    == ["O P Q R S T U V W ██Y Z", "rows 1-1, columns 15-26"]
}
