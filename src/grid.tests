test "a grid has letters, black squares and blanks" {
  grid = Grid.parse("A#.\n_b7\n")
  expect grid.width == 3 and grid.height() == 2
  expect grid.squares == [:letter('A'), :black, :blank, :blank, :letter('B'), :letter('7')]
  expect grid.place(5) == "row 2, column 3"
}

test "spaces, empty lines and the kind of line ending don't matter" {
  expect Grid.parse("\n a b\r\n\r\nc\td \n\n") == Grid.parse("AB\nCD")
}

test "an accented letter is one square, however it was typed" {
  expect spell(Grid.parse(each("año", "an\u{303}o", "AÑO")).squares) == "AÑO"
}

test "a sharp s is the same square in either case" {
  expect Grid.parse("straße") == Grid.parse("STRAẞE")
}

test "text that isn't a grid is refused" {
  expect Grid.parse(" \n") fails Problem { message: "it has no squares" }
  expect Grid.parse("AB\nC\n") fails Problem { message: "row 2 has 1 square, but row 1 has 2" }
  expect Grid.parse("A\nBC\n") fails Problem { message: "row 2 has 2 squares, but row 1 has 1" }

  // These rows have as many squares as a whole rectangle.
  expect Grid.parse("AB\nCDE\nF") fails Problem { message: "row 2 has 3 squares, but row 1 has 2" }
  expect Grid.parse("AB\n\nC?") fails Problem {
    message: "row 2, column 2: '?' isn't a letter, a digit, # for a black square, or . or _ for a blank",
  }
}

test "a space isn't taken for a blank square" {
  expect Grid.parse("CAT\nA E") fails Problem { message: "row 2 has 2 squares, but row 1 has 3" }
}

test "no other ASCII character is skipped, or taken for a square" {
  for code in 33..127 {
    char = Char(u8(code))
    if char is 'a'..='z' | 'A'..='Z' | '0'..='9' | '#' | '.' | '_' { continue }
    expect Grid.parse("A{char}B") fails Problem(problem)
      and problem.message.starts_with("row 1, column 2: '{char}' isn't")
  }
}

table Typed  | text: Str  | square: Square {
  black      | "#"        | :black
  dot        | "."        | :blank
  underscore | "_"        | :blank
  small      | "a"        | :letter('A')
  spaced     | " B\t"     | :letter('B')
  digit      | "0"        | :letter('0')
  accented   | "e\u{301}" | :letter('É')
}

type Rows = List<[Typed; 3]> where not it.is_empty()

test "every square that's typed is read, in its place" (rows: Rows) {
  text = rows.map(row => row.map(typed => typed.text).join("")).join(each("\n", "\r\n", "\n \n"))
  expect Grid.parse(text)
    == Grid { width: 3, squares: rows.flat_map(row => row.map(typed => typed.square)) }
}

test "every letter is the same square as its other cases, and is still that letter" {
  for code in 0..0x20000 {
    letter = Char.of(u32(code)) else continue

    // Turkish pairs İ with i and I with ı, but other languages pair I with i.
    if not unicode.is_letter(letter) or letter is 'İ' | 'ı' { continue }
    for other in [unicode.lower_char(letter), unicode.upper_char(letter)] {
      expect parse_square(other) == parse_square(letter)
    }

    expect parse_square(letter) is some(:letter(read_as))
      and unicode.equals_no_case("{read_as}", "{letter}")
  }
}
