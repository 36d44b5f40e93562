import ./fixture { grid_of }

fn titles_in(rows: Str) -> Text {
  puzzle = fixture.small_puzzle()
  all_in(puzzle, grid_of(rows)).map(found => found.title(puzzle)).join("; ")
}

test titles_in {
  "CAT ARE BEN" => ""
  "C.T ... BEN" => ""
  "CAP ARE BEN" => "1A CAP, 3D PEN"
  "CAP ARE BEX" => "1A CAP, 5A BEX, 3D PEX"
  "CAP AXE BEN" => "1A CAP, 3D PEN; 4A AXE, 2D AXE"
  "CAP ARE PEP" => "1A CAP, 5A PEP, 1D CAP, 3D PEP"
  // The words are those of the solution, so a blank doesn't show in them.
  "C.P AR. BEN" => "1A CAP, 3D PEN"
}

fn title_of_word(label: Str, word: Str) -> Text? {
  round = fixture.small_round()
  of_word(round.puzzle, fixture.entry_id(round, label), grid_of(word).squares)?.title(round.puzzle)
}

test title_of_word {
  "1A", "CAT" => none
  "1A", "C.." => none
  "1A", "CAP" => "1A CAP, 3D PEN"
  "3D", "PEN" => "1A CAP, 3D PEN"
  "3D", "PEX" => "1A CAP, 5A BEX, 3D PEX"
  "3D", "T.X" => "5A BEX, 3D TEX"
}

// The hearings and the rulings file both find their alternatives by `all_in`.
test "a word's alternative is the one that a grid with just that word has" (
  entry: u8,
  slips: List<(u8, u8)>,
) {
  puzzle = Puzzle.new(grid_of("#AB#C DEF## G#HI1"))
  id = entry % puzzle.entries.size
  positions = puzzle.entries[id].positions
  var squares = copy puzzle.solution.squares
  for (at, choice) in slips {
    squares[positions[at % positions.size]] = grid_of("ABEFX.").squares[choice % 6]
  }

  written = Grid { width: 5, squares }
  found = all_in(puzzle, written)
  expect found.size <= 1
  expect of_word(puzzle, id, puzzle.entries[id].word_in(written)) == found.first()
}

fn cap_is_in(rows: Str) -> Bool { fixture.alternative_of("CAP ARE BEN").is_in(grid_of(rows)) }

test cap_is_in {
  "CAP ARE BEN" => true
  "XXP ... ..X" => true
  "CAT ARE BEN" => false
  "CAX ARE BEN" => false
  "CA. ARE BEN" => false
}

test "a square that's in no entry is in no alternative" {
  puzzle = Puzzle.new(grid_of("AB# ##C"))
  expect all_in(puzzle, grid_of("AB# ##X")).is_empty()
}
