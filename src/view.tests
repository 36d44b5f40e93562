// A Session runs the view with no terminal.
import system { FakeDisk }
import extra/tui { Frame, Style }
import ./contestant { Contestant }
import ./fixture { awkward_grids, round_with, small_round, with_long_clues }
import ./frames { lines_of, selected_row, table_in }
import ./keyboard {
  backspace, click_on_list, down, end, enter, escape, home, left, to_entry, to_first_page, up,
}
import ./model
import ./puzzle { Puzzle }
import ./results
import ./rulings { Ruling }
import ./session {
  ScreenColumns, ScreenRows, Session, frame_after, screen_after, selection_after, smallest_screen,
  styled_after, tall_screen, usual_screen,
}
import ./word_list { WordList }

test "a word's wrong letters are red and underlined on each page, and its blanks are yellow" {
  (groups, wrong, blank) = each<(List<Str>, Str, Str)>(
    ([down, enter], "P P X X", "_ 1"),  // PEN, PEX and T_X, and the last one's count of blanks
    ([down, enter, end, enter], "X", "__ __ 4"),  // A__ and __X, and Gus's count of blanks
    ([enter, enter, end, enter], "P P X P X", ""),  // The grid's P, and then CAP, BEX and PEX
  )
  expect styled_after(groups, style => style.color == :red and style.underline) == wrong
  expect styled_after(groups, style => style.color == :yellow) == blank
}

test "only what's defensible or listed is green" {
  (groups, green) = each<(List<Str>, Str)>(
    ([], "2 2"),
    ([enter], "defensible in 2 of 3"),
    ([down, enter], "defensible in 2 of 2"),
    ([enter, enter], "yes defensible: 1A CAP, 3D PEN defensible: 1A CAP, 3D PEN"),
    ([enter, enter, end, enter], ""),
  )
  expect styled_after(groups, style => style.color == :green) == green
}

test "counts of wrong letters are red, and counts of blanks are yellow" {
  (groups, wrong, blank) = each<(List<Str>, Str, Str)>(
    ([], "4 4 2 1", "1 1 1 1 1"),
    ([down, enter], "P 1 P X 2 X 1", "_ 1"),
  )
  expect styled_after(groups, style => style.color == :red) == wrong
  expect styled_after(groups, style => style.color == :yellow) == blank
}

test "a long clue leaves room for the answers and the grids" {
  round = with_long_clues(small_round(), 200)
  expect table_in(frame_after(round, usual_screen, [enter]), "Answers given").size == 3
  expect table_in(frame_after(round, usual_screen, [enter, enter]), "Grids that have it").size == 3
}

test "keys that are typed ahead all count" {
  expect screen_after(["\r\r{down}\rn"])[0] == "final › 1-Across › CAP › Abe"
}

test "every page can be drawn at any size" (columns: u8, rows: u8) {
  _ = frame_after(small_round(), (Int(columns), Int(rows)), [enter, enter, enter, down])
}

test "q quits from every page, but not while a filter is typed" {
  typed = each(ways_in)
  var session = Session.new(small_round(), usual_screen)
  _ = session.draw_after("{typed}q")
  expect session.screen.has_quit() == not typed.ends_with("/")
}

// Keys that reach each page, and each filter.
const ways_in: List<Str> = ["", "/", "\r", "\r\r", "\r\r\r", "h", "h\r", "h\r\r", "c", "c/", "c\r"]

test "no keys or clicks lead to a page that can't be drawn" (choices: List<u8>) {
  var session = Session.new(small_round(), smallest_screen)
  _ = session.draw_after(each(ways_in))
  for choice in choices.first_items(60) {
    events = session.screen.active_events()
    session.screen.send_event(events[choice % events.size])
    expect session.draw().text().starts_with("final")
    expect session.state.page is :entries | :roster or not session.state.is_typing_query
  }
}

// Types the keys, and then makes some of the moves that each screen listens for, other than q.
fn wander(keys: Str, choices: [u8]) -> Session {
  var session = Session.new(small_round(), smallest_screen)
  _ = session.draw_after(keys)
  for choice in choices.first_items(20) {
    events = session.screen.active_events().filter(event => event is not :key(:char('q'), _))
    session.screen.send_event(events[choice % events.size])
    _ = session.draw()
  }

  session
}

fn typed_size(state: App) -> Int { state.listing.query.size + state.name_query.size }

test "after any keys or clicks, q either quits or is typed into the filter" (choices: List<u8>) {
  var session = wander(each(ways_in), choices)
  (was_typing, size_before) = (session.state.is_typing_query, typed_size(session.state))
  _ = session.draw_after("q")
  expect session.screen.has_quit() == not was_typing
  expect typed_size(session.state) == size_before + if was_typing { 1 } else { 0 }
}

test "in any table, the underlined letters are just the wrong ones" (choices: List<u8>) {
  var session = wander(each(ways_in), choices)
  for row in session.draw().runs() {
    border = row.find_where(run => run.text.contains("│")) else continue
    for run in row[border..] {
      is_wrong_letter = run.style.color == :red and run.text.chars.any(char => char is 'A'..='Z')
      expect run.style.underline == is_wrong_letter
    }
  }
}

// Cuts the verdict that follows a row's first cells down to whether it's defensible.
fn with_flags(rows: [Text], cell_count: Size) -> List<Text> {
  rows.map(row => {
    flag = if row.contains("defensible") { " defensible" } else { "" }
    row.words().list()[..cell_count].join(" ") + flag
  })
}

table Slip   | symbol: Str {
  in_a_word  | "P"
  in_no_word | "X"
  left_blank | "_"
}

// With few slips in each grid, contestants often give the same answer.
type Slips = List<(u8, Slip)> where it.size <= 4
type Field = List<Slips> where 1 <= it.size <= 8

fn grid_with(slips: Slips) -> Text {
  var squares = model.solution.chars.map(char => "{char}")
  for (position, slip) in slips { squares[position % 9] = slip.symbol }
  squares.join("")
}

fn check_first_page(grids: [Text]) {
  round = round_with(grids)
  expect lines_of(frame_after(round, tall_screen, []))[1] == model.totals_line(grids)
  for keys in ["", "d"] {
    frame = frame_after(round, tall_screen, [keys])
    rows = model.entry_rows(grids, is_defensible_only: keys == "d")
    expect table_in(frame, "Grids that missed each entry: {rows.size} of 6") == rows
    expect frame.text().contains("{rows.size} of 6")
  }
}

// Opens the entry in this row of the clues, the answer that one grid has there, and then that grid.
fn check_way_to_grid(grids: [Text], row: Size, index: Size) {
  round = round_with(grids)
  (clue, grid) = (model.clues[row], grids[index])
  word = clue.word(grid)
  solution_line = "Solution: {clue.word(model.solution)}"

  var keys = "sss{down.repeat(row)}"
  previewed = lines_of(frame_after(round, tall_screen, [keys]))
  expect previewed.last_items(4)[..2] == [clue.line(), model.preview_line(grids, clue)]

  keys += enter
  answers = frame_after(round, tall_screen, [keys])
  expect lines_of(answers)[1..3] == [clue.line(), solution_line]
  expect table_in(answers, "Answers given") == model.answer_rows(grids, clue, Map())

  answer_row = model.answers(grids, clue).find(word) else panic("its answer is listed")
  keys += "{home}{down.repeat(answer_row)}{enter}"
  opened = frame_after(round, tall_screen, [keys])
  expect lines_of(opened)[1..3] == [clue.line(), model.answer_line(grids, clue, word)]
  expect with_flags(table_in(opened, "Grids that have it"), 3)
    == model.attempt_rows(grids, clue, word)

  crossings = model.crossing_rows(grids, clue, word)
  expect table_in(opened, "What it did") == crossings.first_items(8)
  expect table_in(frame_after(round, tall_screen, [keys, "\t", end]), "What it did")
    == crossings.last_items(8)

  grid_row = model.attempts(grids, clue, word).find(index) else panic("its grid is listed")
  keys += "{down.repeat(grid_row)}{enter}"
  shown = frame_after(round, tall_screen, [keys])
  expect lines_of(shown)[0].ends_with("{word} › {model.name_of(index)}")
  expect lines_of(shown).has(clue.line()) and lines_of(shown).has(solution_line)
  expect shown.text().lines()[2..5].map(line => line[..6].replace(" ", "")).join("") == grid
  expect with_flags(table_in(shown, "Entries"), 2) == model.missed_rows(grid, clue)
}

test "the first page has a plain model's figures" (field: Field) {
  check_first_page(field.map(slips => grid_with(slips)))
}

test "the pages on the way to a grid have a plain model's figures" (
  field: Field,
  entry: u8,
  giver: u8,
) {
  check_way_to_grid(
    field.map(slips => grid_with(slips)),
    entry % model.clues.size,
    giver % field.size,
  )
}

test "every page of an awkward round has the model's figures" {
  check_first_page(awkward_grids)
  for row in 0..model.clues.size {
    for index in 0..awkward_grids.size { check_way_to_grid(awkward_grids, row, index) }
  }
}

test "each page shows its selected row and its keys, whatever the clue and the screen" (
  columns: ScreenColumns,
  rows: ScreenRows,
  clue_length: u8,
) {
  round = with_long_clues(round_with(awkward_grids), clue_length)
  for depth, selected in ["1A CAT", "PPP 4", "No.0 3", "1A PPP"] {
    frame = frame_after(round, (columns, rows), ["sss", enter.repeat(depth)])
    expect selected_row(frame).contains(selected)
    expect frame.text().contains("q quit")
  }
}

test "going back from a new page returns to the row that opened it" {
  back = each(escape, left, backspace)
  expect selection_after([down, down, each("h", "c"), down, back]).starts_with("5A BEN")
  expect selection_after(["h", down, down, enter, back]).starts_with("1A COT")
}

// Makes each ruling by its key, on the alternative in that row, and then reads the new pages.
fn check_rulings(grids: [Text], steps: [(u8, Ruling)]) {
  (round, alternatives) = (round_with(grids), model.alternatives(grids, Map()))
  var keys = "h", made = Map<Text, Text>()
  for (choice, ruling) in if alternatives.is_empty() { [] } else { steps } {
    row = choice % alternatives.size
    keys += "{home}{down.repeat(row)}{ruling.name[..1]}"
    made[alternatives[row]] = ruling.name
  }

  check_ruled_pages(grids, round, keys, made)
}

// The keys have to make these rulings, and end on the hearings page.
fn check_ruled_pages(grids: [Text], round: Round, keys: Str, made: Map<Text, Text>) {
  var session = Session.new(round, tall_screen, "rulings.txt")
  expect table_in(session.draw_after(keys), "Hearings") == model.hearing_rows(grids, made)
  for row, each in model.alternatives(grids, made) {
    holders = session.draw_after("{home}{down.repeat(row)}{enter}")
    expect table_in(holders, "Contestants") == model.contestant_rows(grids, made, each)
    _ = session.draw_after(left)
  }

  everyone = session.draw_after("{left}c")
  rows = model.contestant_rows(grids, made, model.solution)
  expect lines_of(everyone)[1] == model.ruled_totals_line(grids, made)
  expect table_in(everyone, "Contestants") == rows
  expect results.as_csv(round, session.state.rulings).lines()[1..].join("\n")
    == rows.join("\n").replace("·", "0").replace(" ", ",")

  for index, grid in grids {
    drawn = session.draw_after(if index == 0 { enter } else { "n" })
    expect green_squares(drawn) == model.forgiven(grid, made)
  }

  for clue in model.clues {
    listed = session.draw_after(to_entry(clue.label))
    expect table_in(listed, "Answers given") == model.answer_rows(grids, clue, made)
  }
}

// Returns the positions that are green in a drawn grid of the small puzzle.
fn green_squares(frame: Frame) -> List<Int> {
  styles = frame.runs()[2..5]
    .map(row => row.flat_map(run => List.filled(run.text.char_count(), run.style)))
  List.filled_by(9, at => at).filter(at => styles[at / 3][2 * (at % 3)].color == :green)
}

type RulingSteps = List<(u8, Ruling)> where it.size <= 12

test "after any rulings, the new pages and the results have a plain model's figures" (
  field: Field,
  steps: RulingSteps,
) with Fs, Disk, FileInfo, FileControl = FakeDisk.new() {
  check_rulings(field.map(slips => grid_with(slips)), steps)
}

// A ruling on the answer that one grid has for one entry.
data AnswerStep { entry: u8, giver: u8, is_on_own_page: Bool, ruling: Ruling }
type AnswerSteps = List<AnswerStep> where it.size <= 12

fn check_answer_rulings(grids: [Text], steps: [AnswerStep]) {
  var keys = "", made = Map<Text, Text>()
  for step in steps {
    clue = model.clues[step.entry % model.clues.size]
    word = clue.word(grids[step.giver % grids.size])
    row = model.answers(grids, clue).find(word) else panic("its answer is listed")
    keys += "{to_entry(clue.label)}{home}{down.repeat(row)}"
    if step.is_on_own_page { keys += enter }
    keys += step.ruling.name[..1]
    if model.ruling_on(clue, word, made) is not none {
      made[model.alone(clue, word)] = step.ruling.name
    }
  }

  check_ruled_pages(grids, round_with(grids), "{keys}{to_first_page}h", made)
}

test "after any rulings on answers, the pages and the results have a plain model's figures" (
  field: Field,
  steps: AnswerSteps,
) with Fs, Disk, FileInfo, FileControl = FakeDisk.new() {
  set_time_limit(120s)
  check_answer_rulings(field.map(slips => grid_with(slips)), steps)
}

test "two accepted answers that cross, and one with a blank, have the model's figures"
    with Fs, Disk, FileInfo, FileControl = FakeDisk.new() {
  // CAP and BEX together make PEX, which nobody accepted. P_T leaves its writer a blank.
  check_answer_rulings(
    ["CAPAREBEX", "P_TAREBEN"],
    [
      AnswerStep { entry: 0, giver: 0, is_on_own_page: false, ruling: :accepted },
      AnswerStep { entry: 2, giver: 0, is_on_own_page: true, ruling: :accepted },
      AnswerStep { entry: 0, giver: 1, is_on_own_page: true, ruling: :accepted },
    ],
  )
}

test "every choice among overlapping alternatives has the model's figures"
    with Fs, Disk, FileInfo, FileControl = FakeDisk.new() {
  set_time_limit(120s)
  grids: List<Text> = ["PATAREBEN", "CAPAREBEN", "CATAREBEX", "CAPAREBEX", "PAPAREBEX", "PAPA_EBEN"]
  check_rulings(grids, List.filled_by(6, row => (u8(row), each(Ruling.accepted, Ruling.rejected))))
}

test "no key but a ruling's changes a file" (choices: List<u8>)
    with Fs, Disk, FileInfo, FileControl = FakeDisk.new() {
  var session = Session.new(small_round(), smallest_screen, "rulings.txt")
  _ = session.draw_after(each(ways_in))
  for choice in choices.first_items(20) {
    events = session.screen.active_events()
    event = events[choice % events.size]
    is_ruling = session.state.page is :hearings | :answers | :crossings
      and event is :key(:char('a' | 'r' | 'u'), _)
    changes_before = Fs.changes_tried
    session.screen.send_event(event)
    _ = session.draw()
    expect is_ruling or Fs.changes_tried == changes_before
  }
}

test "each new page shows its selected row and its keys on any screen" (
  columns: ScreenColumns,
  rows: ScreenRows,
) {
  for (keys, selected) in [("ha", "1A CAP"), ("h\r", "Abe"), ("c/g\r", "Gus"), ("c\r", "1A CAP")] {
    frame = frame_after(small_round(), (columns, rows), [keys])
    expect selected_row(frame).contains(selected)
    expect frame.text().contains("q quit")
  }
}

test "every new page can be drawn at any size" (columns: u8, rows: u8) {
  _ = frame_after(small_round(), (Int(columns), Int(rows)), ["h", "a", enter, "/", enter, enter])
}

fn has_notice_after(groups: [Str]) -> Bool {
  screen_after(groups).any(line => line.contains("has to be named"))
}

test "why a ruling on an answer wasn't made is shown until the answer or the page changes" {
  for keys in ["a", "r", "a{up}", "r{up}", "au", "ru"] { expect has_notice_after([enter, keys]) }
  for keys in ["", down, "\t", "\t{down}", "u"] {
    expect has_notice_after([enter, enter, "a", keys])
  }

  for keys in [
    down,
    "{down}{up}",
    click_on_list,
    enter,
    "{enter}{left}",
    "{left}{enter}",
    "{left}h",
  ] {
    expect not has_notice_after([enter, "a", keys])
  }

  for keys in [left, "{left}{enter}", "{enter}{left}"] {
    expect not has_notice_after([enter, enter, "a", keys])
  }

  expect not has_notice_after(["ha", left, enter])
}

type NameLength = Int where 1 <= it <= 200

test "a failed ruling leaves room for the selected row, its ruling, the reason and the keys" (
  columns: ScreenColumns,
  rows: ScreenRows,
  clue_length: u8,
  name_length: NameLength,
) {
  check_failed_ruling((columns, rows), clue_length, name_length)
}

test "a failed ruling fits the smallest screen, however long the clue and the file's name" {
  check_failed_ruling(smallest_screen, each(0, 100), each(1, 50, 100, 150, 200))
}

fn check_failed_ruling(size: (Int, Int), clue_length: Size, name_length: Int) {
  round = with_long_clues(round_with(awkward_grids), clue_length)
  name = "r".repeat(name_length)
  var disk = FakeDisk.new()
  disk.files[name] = []
  with Fs, Disk, FileInfo, FileControl = take disk {
    for (keys, selected) in [
      ("sss\ra", "PPP 4"),
      ("sss\r\r{down}a", "No.1 6"),
      ("sss\r\r{end}a", "No.3 6"),
    ] {
      var session = Session.new(round, size, "./{name}")
      frame = session.draw_after(keys)
      lines = lines_of(frame)
      expect selected_row(frame).contains(selected)
      expect lines[..lines.size - 2].join(" ").ends_with("it isn't a rulings file.")
      expect lines[lines.size - 2] == "a accept r reject u undo Ruling: undecided"
      expect frame.text().contains("q quit")
    }
  }
}

// Every square of the one grid is wrong, so its alternative changes every entry.
fn round_with_long_words(side: Size) -> Round {
  puzzle = Puzzle.new(fixture.grid_of("{"A".repeat(side)} ".repeat(side)))
  grid = fixture.grid_of("{"B".repeat(side)} ".repeat(side))
  ann = Contestant.new("Ann", grid, puzzle.solution)
  Round.new(puzzle, List.filled(puzzle.entries.size, ""), [ann], WordList.parse("a"))
}

test "the message that rulings have changed fits the smallest screen, however long their words"
    with Fs, Disk, FileInfo, FileControl = FakeDisk.new() {
  round = with_long_clues(round_with_long_words(each(3, 15, 21, 25, 30)), 100)
  (keys, selected) = each(("", "BBB"), (enter, "Ann"), ("{left}h", "1A BBB"))
  var session = Session.new(round, smallest_screen, "rulings.txt")
  _ = session.draw_after("{enter}a")
  older = copy Fs.files["rulings.txt"]
  _ = session.draw_after("{left}{down}{enter}r")
  Fs.files["rulings.txt"] = older

  frame = session.draw_after("{to_entry("1A")}{keys}r")
  shown = lines_of(frame).join(" ")
  expect shown.contains("1 ruling has changed in the file. ") and shown.contains(" was rejected.")
  expect selected_row(frame).contains(selected) and shown.contains("q quit")
}
