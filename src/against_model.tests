// Compares the pages and the results with those of model.tests, mostly on generated rounds.
import system { FakeDisk }
import extra/tui { Frame }
import ./fixture { awkward_grids, round_with }
import ./frames { lines_of, table_in }
import ./keyboard { down, end, enter, home, left, to_entry, to_first_page }
import ./model
import ./results
import ./round { Round }
import ./rulings { Ruling }
import ./session { Session, frame_after, tall_screen }

with Fs, Disk, FileInfo, FileControl = FakeDisk.new()

table Slip   | symbol: Str {
  in_a_word  | "P"
  in_no_word | "X"
  left_blank | "_"
}

// With few slips in each grid, contestants often give the same answer.
type Slips = List<(u8, Slip)> where it.size <= 4
type Field = List<Slips> where 1 <= it.size <= 8

type RulingSteps = List<(u8, Ruling)> where it.size <= 12

// A ruling on the answer that one grid has for one entry.
data AnswerStep { entry: u8, writer: u8, is_on_own_page: Bool, ruling: Ruling }
type AnswerSteps = List<AnswerStep> where it.size <= 12

fn grids_of(field: Field) -> List<Text> { field.map(slips => grid_with(slips)) }

fn grid_with(slips: Slips) -> Text {
  var squares = model.solution.chars.map(char => "{char}")
  for (position, slip) in slips { squares[position % 9] = slip.symbol }
  squares.join("")
}

// Cuts the verdict that follows a row's first cells down to whether it's defensible.
fn with_flags(rows: [Text], cell_count: Size) -> List<Text> {
  rows.map(row => {
    flag = if row.contains("defensible") { " defensible" } else { "" }
    row.words().list()[..cell_count].join(" ") + flag
  })
}

// Returns the positions that are green in a drawn grid of the small puzzle.
fn green_squares(frame: Frame) -> List<Int> {
  styles = frame.runs()[2..5]
    .map(row => row.flat_map(run => List.filled(run.text.char_count(), run.style)))
  List.filled_by(9, at => at).filter(at => styles[at / 3][2 * (at % 3)].color == :green)
}

fn check_first_page(grids: [Text]) {
  round = round_with(grids)
  expect lines_of(frame_after(round, tall_screen, []))[1] == model.totals_line(grids)
  for keys in ["", "d"] {
    frame = frame_after(round, tall_screen, [keys])
    rows = model.entry_rows(grids, is_defensible_only: keys == "d")
    expect table_in(frame, "Grids that missed each entry: {rows.size} of 6") == rows
    expect frame.text().contains("{rows.size} of 6")
  }
}

// Opens the entry in this row of the clues, the answer that one grid has there, and then that grid.
fn check_way_to_grid(grids: [Text], row: Size, index: Size) {
  round = round_with(grids)
  (clue, grid) = (model.clues[row], grids[index])
  word = clue.word(grid)
  solution_line = "Solution: {clue.word(model.solution)}"

  var keys = "sss{down.repeat(row)}"
  previewed = lines_of(frame_after(round, tall_screen, [keys]))
  expect previewed.last_items(4)[..2] == [clue.line(), model.preview_line(grids, clue)]

  keys += enter
  answers = frame_after(round, tall_screen, [keys])
  expect lines_of(answers)[1..3] == [clue.line(), solution_line]
  expect table_in(answers, "Answers given") == model.answer_rows(grids, clue, Map())

  answer_row = model.answers(grids, clue).find(word) else panic("its answer is listed")
  keys += "{home}{down.repeat(answer_row)}{enter}"
  opened = frame_after(round, tall_screen, [keys])
  expect lines_of(opened)[1..3] == [clue.line(), model.answer_line(grids, clue, word)]
  expect with_flags(table_in(opened, "Grids that have it"), 3)
    == model.attempt_rows(grids, clue, word)

  crossings = model.crossing_rows(grids, clue, word)
  expect table_in(opened, "What it did") == crossings.first_items(8)
  expect table_in(frame_after(round, tall_screen, [keys, "\t", end]), "What it did")
    == crossings.last_items(8)

  grid_row = model.attempts(grids, clue, word).find(index) else panic("its grid is listed")
  keys += "{down.repeat(grid_row)}{enter}"
  shown = frame_after(round, tall_screen, [keys])
  expect lines_of(shown)[0].ends_with("{word} › {model.name_of(index)}")
  expect lines_of(shown).has(clue.line()) and lines_of(shown).has(solution_line)
  expect shown.text().lines()[2..5].map(line => line[..6].replace(" ", "")).join("") == grid
  expect with_flags(table_in(shown, "Entries"), 2) == model.missed_rows(grid, clue)
}

// The keys have to make these rulings, and end on the hearings page.
fn check_ruled_pages(grids: [Text], round: Round, keys: Str, made: Map<Text, Text>) {
  var session = Session.new(round, tall_screen, "rulings.txt")
  expect table_in(session.draw_after(keys), "Hearings") == model.hearing_rows(grids, made)
  for row, each in model.alternatives(grids, made) {
    holders = session.draw_after("{home}{down.repeat(row)}{enter}")
    expect table_in(holders, "Contestants") == model.contestant_rows(grids, made, each)
    _ = session.draw_after(left)
  }

  everyone = session.draw_after("{left}c")
  rows = model.contestant_rows(grids, made, model.solution)
  expect lines_of(everyone)[1] == model.ruled_totals_line(grids, made)
  expect table_in(everyone, "Contestants") == rows
  expect results.as_csv(round, session.state.rulings).lines()[1..].join("\n")
    == rows.join("\n").replace("·", "0").replace(" ", ",")

  for index, grid in grids {
    drawn = session.draw_after(if index == 0 { enter } else { "n" })
    expect green_squares(drawn) == model.forgiven(grid, made)
  }

  for clue in model.clues {
    listed = session.draw_after(to_entry(clue.label))
    expect table_in(listed, "Answers given") == model.answer_rows(grids, clue, made)
  }
}

// Makes each ruling by its key, on the alternative in that row, and then checks the pages.
fn check_rulings(grids: [Text], steps: [(u8, Ruling)]) {
  (round, alternatives) = (round_with(grids), model.alternatives(grids, Map()))
  var keys = "h", made = Map<Text, Text>()
  for (choice, ruling) in if alternatives.is_empty() { [] } else { steps } {
    row = choice % alternatives.size
    keys += "{home}{down.repeat(row)}{ruling.name[..1]}"
    made[alternatives[row]] = ruling.name
  }

  check_ruled_pages(grids, round, keys, made)
}

fn check_answer_rulings(grids: [Text], steps: [AnswerStep]) {
  var keys = "", made = Map<Text, Text>()
  for step in steps {
    clue = model.clues[step.entry % model.clues.size]
    word = clue.word(grids[step.writer % grids.size])
    row = model.answers(grids, clue).find(word) else panic("its answer is listed")
    keys += "{to_entry(clue.label)}{home}{down.repeat(row)}"
    if step.is_on_own_page { keys += enter }
    keys += step.ruling.name[..1]
    if model.ruling_on(clue, word, made) is not none {
      made[model.alone(clue, word)] = step.ruling.name
    }
  }

  check_ruled_pages(grids, round_with(grids), "{keys}{to_first_page}h", made)
}

test "the first page has a plain model's figures" (field: Field) {
  check_first_page(grids_of(field))
}

test "the pages on the way to a grid have a plain model's figures" (
  field: Field,
  entry: u8,
  writer: u8,
) {
  check_way_to_grid(grids_of(field), entry % model.clues.size, writer % field.size)
}

test "every page of an awkward round has the model's figures" {
  check_first_page(awkward_grids)
  for row in 0..model.clues.size {
    for index in 0..awkward_grids.size { check_way_to_grid(awkward_grids, row, index) }
  }
}

test "after any rulings at hearings, the pages and the results have a plain model's figures" (
  field: Field,
  steps: RulingSteps,
) {
  check_rulings(grids_of(field), steps)
}

test "after any rulings on answers, the pages and the results have a plain model's figures" (
  field: Field,
  steps: AnswerSteps,
) {
  set_time_limit(120s)
  check_answer_rulings(grids_of(field), steps)
}

test "two accepted answers that cross, and one with a blank, have the model's figures" {
  // CAP and BEX together make PEX, which nobody accepted. P_T leaves its writer a blank.
  check_answer_rulings(
    ["CAPAREBEX", "P_TAREBEN"],
    [
      AnswerStep { entry: 0, writer: 0, is_on_own_page: false, ruling: :accepted },
      AnswerStep { entry: 2, writer: 0, is_on_own_page: true, ruling: :accepted },
      AnswerStep { entry: 0, writer: 1, is_on_own_page: true, ruling: :accepted },
    ],
  )
}

test "every choice among overlapping alternatives has the model's figures" {
  set_time_limit(120s)
  grids: List<Text> = ["PATAREBEN", "CAPAREBEN", "CATAREBEX", "CAPAREBEX", "PAPAREBEX", "PAPA_EBEN"]
  check_rulings(grids, List.filled_by(6, row => (u8(row), each(Ruling.accepted, Ruling.rejected))))
}
