import ./fixture { entry_id, small_round }
import ./grid { Grid, spell }

// Lists each answer with those who gave it, and stars the ones for whom it's defensible.
fn answers_to(label: Str) -> Text {
  round = small_round()
  lines = round.reports[entry_id(round, label)].answers.map(answer => {
    names = answer.attempts.map(attempt => {
      star = if attempt.verdict is :defensible(_) { "*" } else { "" }
      "{round.contestants[attempt.contestant].name}{star}"
    })

    "{spell(answer.word)} {names.join(" ")}"
  })

  lines.join(", ")
}

test answers_to {
  "1A" => "CAP Bea* Cyd* Abe, CAT Eli Fay Gus, COT Dov"
  "3D" => "TEN Dov Eli Fay, PEN Bea* Cyd*, PEX Abe, T_X Gus"
}

test "a wrong square spoils two entries, and counts once for its contestant" {
  round = fixture.round_of(fixture.solution_text, [("Ann", "CAT AXE BEN")])
  expect round.reports.sum(report => report.wrong) == 2
  expect round.contestants[0].errors == Errors { wrong: 1, blank: 0 }
  expect round.total_errors() == Errors { wrong: 1, blank: 0 }
}

test "wrong letters and blanks are counted separately" {
  round = small_round()
  counts =
    round.reports.map(report => (report.missed, report.wrong, report.blank, report.defensible))
  expect counts
    == [(4, 4, 0, 2), (1, 0, 1, 0), (2, 2, 1, 0), (1, 0, 1, 0), (2, 1, 1, 0), (4, 4, 1, 2)]
  expect round.total_errors() == Errors { wrong: 6, blank: 4 }
}

type Slip = as_solved | letter_p | letter_o | left_blank

test "each entry's counts are those of a plain count of the grids" (fills: List<[Slip; 9]>) {
  puzzle = Puzzle.new(Grid.parse(fixture.solution_text))
  grids = fills.map(slips => Grid {
    width: 3,
    squares: List.filled_by(9, at => match slips[at] {
      :as_solved => puzzle.solution.squares[at]
      :letter_p => :letter('P')
      :letter_o => :letter('O')
      :left_blank => :blank
    }),
  })

  contestants = grids.map(grid => Contestant.new("", grid, puzzle.solution))
  words = WordList.parse(fixture.words_text)
  round = Round.new(puzzle, List.filled(6, Text()), contestants, words)

  for id, report in round.reports {
    positions = puzzle.entries[id].positions
    expect report.missed == fills.count(slips => positions.any(at => slips[at] != :as_solved))
    expect report.wrong
      == fills.count(slips => positions.any(at => slips[at] is :letter_p | :letter_o))
    expect report.blank == fills.count(slips => positions.any(at => slips[at] == :left_blank))
    expect report.defensible
      == grids.count(grid => judge(puzzle, words, grid, id) is :defensible(_))
    expect report.answers.map(answer => -answer.attempts.size).is_sorted()
    expect report.answers
        .flat_map(answer => answer.attempts.map(attempt => attempt.contestant))
        .sorted()
      == List.filled_by(fills.size, contestant => Size(contestant))
  }
}
