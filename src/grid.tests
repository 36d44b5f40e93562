test "a grid has letters, black squares and blanks" {
  grid = Grid.parse("A#.\n_b7\n")
  expect grid.width == 3 and grid.height() == 2
  expect grid.squares == [:letter('A'), :black, :blank, :blank, :letter('B'), :letter('7')]
  expect grid.place(5) == "row 2, column 3"
}

test "spaces, empty lines and the kind of line ending don't matter" {
  expect Grid.parse("\n a b\r\n\r\nc\td \n\n") == Grid.parse("AB\nCD")
}

test "an accented letter is one square, however it was typed" {
  expect spell(Grid.parse(each("año", "an\u{303}o", "AÑO")).squares) == "AÑO"
}

test "text that isn't a grid is refused" {
  expect Grid.parse(" \n") fails Problem { message: "it has no squares" }
  expect Grid.parse("AB\nC\n") fails Problem { message: "row 2 has 1 square, but row 1 has 2" }
  expect Grid.parse("AB\n\nC?") fails Problem {
    message: "row 2, column 2: '?' isn't a letter, a digit, # for a black square, or . or _ for a blank",
  }
}

test "a space isn't taken for a blank square" {
  expect Grid.parse("CAT\nA E") fails Problem { message: "row 2 has 2 squares, but row 1 has 3" }
}
