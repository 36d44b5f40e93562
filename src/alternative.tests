import ./fixture { grid_of }

fn titles_in(rows: Str) -> Text {
  puzzle = fixture.small_puzzle()
  all_in(puzzle, grid_of(rows)).map(found => found.title(puzzle)).join("; ")
}

test titles_in {
  "CAT ARE BEN" => ""
  "C.T ... BEN" => ""
  "CAP ARE BEN" => "1A CAP, 3D PEN"
  "CAP ARE BEX" => "1A CAP, 5A BEX, 3D PEX"
  "CAP AXE BEN" => "1A CAP, 3D PEN; 4A AXE, 2D AXE"
  "CAP ARE PEP" => "1A CAP, 5A PEP, 1D CAP, 3D PEP"
  // The words are those of the solution, so a blank doesn't show in them.
  "C.P AR. BEN" => "1A CAP, 3D PEN"
}

fn cap_is_in(rows: Str) -> Bool { fixture.alternative_of("CAP ARE BEN").is_in(grid_of(rows)) }

test cap_is_in {
  "CAP ARE BEN" => true
  "XXP ... ..X" => true
  "CAT ARE BEN" => false
  "CAX ARE BEN" => false
  "CA. ARE BEN" => false
}

test "a square that's in no entry is in no alternative" {
  puzzle = Puzzle.new(grid_of("AB# ##C"))
  expect all_in(puzzle, grid_of("AB# ##X")).is_empty()
}
