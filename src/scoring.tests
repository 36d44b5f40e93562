import ./fixture { alternative_of, grid_of, small_puzzle }

fn accepting(grids: [Str]) -> Rulings {
  var accepted = Rulings.new()
  for rows in grids { accepted.set(alternative_of(rows), :accepted) }
  accepted
}

fn score_of(rulings: Rulings, rows: Str) -> Score {
  puzzle = small_puzzle()
  score(puzzle, rulings, Contestant.new("", grid_of(rows), puzzle.solution))
}

// Returns the forgiven letters. The order in which the rulings were made mustn't matter.
fn forgiven_in(rows: Str, accepted: [Str]) -> Text {
  written = grid_of(rows)
  positions = forgiven_squares(small_puzzle(), accepting(accepted), written)
  expect positions == forgiven_squares(small_puzzle(), accepting(accepted.reversed()), written)
  grid.spell(positions.map(position => written.squares[position]))
}

test "an accepted alternative is forgiven in each grid that has it, whatever else is wrong" {
  accepted = accepting(["CAP ARE BEN"])
  expect score_of(accepted, "CAP ARE BEN") == Score { wrong: 0, blank: 0, forgiven: 1 }
  expect score_of(accepted, "C.P ARE BEX") == Score { wrong: 1, blank: 1, forgiven: 1 }
  expect score_of(accepted, "CAX ARE BEN") == Score { wrong: 1, blank: 0, forgiven: 0 }
}

test "a grid with a blank isn't perfect, though nothing wrong remains" {
  accepted = accepting(["CAP ARE BEN"])
  expect score_of(accepted, "CAP ARE BEN").is_perfect()
  expect not score_of(accepted, "CAP ARE .EN").is_perfect()
}

test "a part of an alternative isn't forgiven" {
  expect forgiven_in("CAP ARE BEN", ["CAP ARE BEX"]) == ""
}

test "alternatives that share no entry are all forgiven" {
  expect forgiven_in("CAP AXE BEN", ["CAP ARE BEN", "CAT AXE BEN"]) == "PX"
}

test "of two that share an entry, the one with more squares is taken, or else the earlier" {
  expect forgiven_in("WAP ARE BEX", ["WAT ARE BEN", "CAP ARE BEX"]) == "PX"
  expect forgiven_in("WAP ARE BEN", ["WAT ARE BEN", "CAP ARE BEN"]) == "W"
  expect forgiven_in("WOP ARE BEN", ["WOT ARE BEN", "WAP ARE BEN"]) == "WO"
}

test "an alternative that was passed over doesn't keep another out" {
  expect forgiven_in("WAP ARE BEX", ["WAT ARE BEN", "CAP ARE BEN", "CAT ARE BEX"]) == "WX"
}

test "a rejection forgives nothing and cancels nothing, and nor does an undone ruling" {
  var made = accepting(["CAP ARE BEN", "CAP ARE BEX"])
  made.set(alternative_of("CAP ARE BEX"), each(:rejected, :undecided))
  expect score_of(made, "CAP ARE BEX") == Score { wrong: 1, blank: 0, forgiven: 1 }
}
