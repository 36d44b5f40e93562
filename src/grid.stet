// A rectangle of squares, and the text form that the solution and the contestants' grids share.
import unicode
import ./problem { Problem }

pub type Square = black | blank | letter(Char)

// The squares are in reading order, and a position is an index into them.
pub data Grid { width: Size, squares: List<Square> } where width > 0 and squares.size % width == 0

pub fn Grid.height(self) -> Size { @squares.size / @width }
pub fn Grid.row_of(self, position: Size) -> Size { position / @width }
pub fn Grid.column_of(self, position: Size) -> Size { position % @width }

// Names a square for a message, counting from 1.
pub fn Grid.place(self, position: Size) -> Text {
  "row {@row_of(position) + 1}, column {@column_of(position) + 1}"
}

// Returns the form in which letters are compared, or none for anything but a letter or a digit.
pub fn capital(char: Char) -> Char? {
  if not unicode.is_letter(char) and not char.is_digit() { return none }

  // Folding comes first, since `upper_char` alone leaves ß and ẞ apart.
  unicode.upper_char(unicode.fold_char(char))
}

pub fn Square.symbol(self) -> Char {
  match self {
    :black => '#'
    :blank => '_'
    :letter(char) => char
  }
}

pub fn spell(squares: [Square]) -> Text {
  claim result.char_list() == squares.map(square => square.symbol())

  var text = ""
  for square in squares { text.push_char(square.symbol()) }
  text
}

fn parse_square(char: Char) -> Square? {
  match char {
    '#' => :black
    '.' | '_' => :blank
    else => :letter(try capital(char))
  }
}

fn parse_row(line: Str, row_number: Int) -> List<Square> {
  var squares = List<Square>()
  for char in unicode.nfc(line).chars {
    if char.is_space() { continue }
    square = parse_square(char) else fail Problem {
      message: "row {row_number}, column {squares.size + 1}: '{char}' isn't a letter, a digit, "
        + "# for a black square, or . or _ for a blank",
    }

    squares.push(square)
  }

  squares
}

// Reads a row from each line. Spaces and empty lines are ignored.
pub fn Grid.parse(text: Str) -> Grid {
  var rows = List<List<Square>>()
  for line in text.lines() {
    row = parse_row(line, rows.size + 1)
    if not row.is_empty() { rows.push(row) }
  }

  first = rows.first() else fail Problem { message: "it has no squares" }
  if rows.find_where(row => row.size != first.size) is some(index) {
    fail Problem {
      message: "row {index + 1} has {rows[index].size.with_noun("square", "squares")}, "
        + "but row 1 has {first.size}",
    }
  }

  Grid { width: first.size, squares: rows.flat_map(row => row) }
}
