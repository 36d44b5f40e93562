// A Session runs the view with no terminal.
import system { FakeDisk }
import extra/tui { Frame, Style }
import ./contestant { Contestant }
import ./fixture { awkward_grids, round_with, small_round, with_long_clues }
import ./frames { lines_of, selected_row, table_in }
import ./keyboard {
  backspace, click_on_list, down, end, enter, escape, home, left, right, to_entry, to_first_page,
  up,
}
import ./model
import ./puzzle { Puzzle }
import ./results
import ./rulings { Ruling }
import ./session {
  ScreenColumns, ScreenRows, Session, frame_after, screen_after, selection_after, smallest_screen,
  styled_after, tall_screen, usual_screen,
}
import ./word_list { WordList }

test "the first page lists the most missed entries first" {
  expect screen_after([]) == [
    "final",
    "7 grids, 2 perfect. In all: 6 wrong squares, 4 blank squares.",
    "Grids that missed each entry: 6 of 6 entries, most missed first",
    "Entry Solution Clue Missed Wrong Blank Defensible",
    "1A CAT Tom, for one 4 4 · 2",
    "3D TEN Perfect score 4 4 1 2",
    "5A BEN Big London bell 2 2 1 ·",
    "2D ARE Land unit 2 1 1 ·",
    "4A ARE Exist 1 · 1 ·",
    "1D CAB Taxi 1 · 1 ·",
    "1-Across: Tom, for one",
    "Commonest wrong answer: CAP, in 3 grids",
    "h hearings c contestants",
    "/ filter d defensible s sort enter answers q quit",
  ]
}

test "blanks alone aren't previewed as a wrong answer" {
  lines = screen_after([down.repeat(4)])
  expect lines.has("4-Across: Exist") and lines.has("Nobody wrote a wrong letter here.")
}

test "opening an entry lists its answers by frequency" {
  expect screen_after([each(enter, right)]) == [
    "final › 1-Across",
    "1-Across: Tom, for one",
    "Solution: CAT",
    "Answers given",
    "Answer Grids Wrong squares Blanks Verdict Ruling",
    "CAP 3 1 · defensible in 2 of 3 undecided",
    "CAT 3 · · correct",
    "COT 1 1 · a word, but a crossing fails undecided",
    "a accept r reject u undo Ruling: undecided",
    "enter crossings and grids escape back q quit",
  ]
  expect screen_after([down, enter])[5..9] == [
    "TEN 3 · · correct",
    "PEN 2 1 · defensible in 2 of 2 undecided",
    "PEX 1 2 · not in the list undecided",
    "T_X 1 1 1 unfinished undecided",
  ]
}

test "the answers' headings are shortened before a verdict is cut to make room for a ruling" {
  expect lines_of(frame_after(small_round(), smallest_screen, [enter]))[4..6]
    == ["Answer Grids Wrong Blank Verdict Ruling", "CAP 3 1 · defensible in 2 of 3 undecided"]
  expect lines_of(frame_after(small_round(), (each(66..=80), 16), [enter]))
    .has("COT 1 1 · a word, but a crossing fails undecided")
}

test "an entry opens on its commonest wrong answer, or else on its first" {
  expect selection_after([down, enter]).starts_with("PEN")
  expect selection_after([down.repeat(4), enter]).starts_with("ARE")
}

test "going back keeps the place in the list" {
  expect selection_after([down, down, enter, up, each(escape, left, backspace)]).starts_with("5A")
}

test "opening an answer shows what it did to the crossing words, and who gave it" {
  expect screen_after([enter, enter]) == [
    "final › 1-Across › CAP",
    "1-Across: Tom, for one",
    "CAP for CAT, in 3 grids.",
    "What it did to the crossing words",
    "Entry Solution Became Grids Listed Clue",
    "3D TEN PEN 2 yes Perfect score",
    "3D TEN PEX 1 no Perfect score",
    "Grids that have it, and all the squares that each missed",
    "Contestant Wrong Blank Verdict",
    "Bea 1 · defensible: 1A CAP, 3D PEN",
    "Cyd 1 · defensible: 1A CAP, 3D PEN",
    "Abe 2 · 3D PEX isn't in the list",
    "a accept r reject u undo Ruling: undecided",
    "enter grid tab crossings escape back q quit",
  ]
}

test "a crossing word that has a blank isn't listed" {
  expect screen_after([down, enter, end, enter])[4..7] == [
    "Entry Solution Became Grids Listed Clue",
    "4A ARE A__ 1 no Exist",
    "5A BEN __X 1 no Big London bell",
  ]
}

test "a word's wrong letters are red and underlined on each page, and its blanks are yellow" {
  (groups, wrong, blank) = each<(List<Str>, Str, Str)>(
    ([down, enter], "P P X X", "_ 1"),  // PEN, PEX and T_X, and the last one's count of blanks
    ([down, enter, end, enter], "X", "__ __ 4"),  // A__ and __X, and Gus's count of blanks
    ([enter, enter, end, enter], "P P X P X", ""),  // The grid's P, and then CAP, BEX and PEX
  )
  expect styled_after(groups, style => style.color == :red and style.underline) == wrong
  expect styled_after(groups, style => style.color == :yellow) == blank
}

test "only what's defensible or listed is green" {
  (groups, green) = each<(List<Str>, Str)>(
    ([], "2 2"),
    ([enter], "defensible in 2 of 3"),
    ([down, enter], "defensible in 2 of 2"),
    ([enter, enter], "yes defensible: 1A CAP, 3D PEN defensible: 1A CAP, 3D PEN"),
    ([enter, enter, end, enter], ""),
  )
  expect styled_after(groups, style => style.color == :green) == green
}

test "counts of wrong letters are red, and counts of blanks are yellow" {
  (groups, wrong, blank) = each<(List<Str>, Str, Str)>(
    ([], "4 4 2 1", "1 1 1 1 1"),
    ([down, enter], "P 1 P X 2 X 1", "_ 1"),
  )
  expect styled_after(groups, style => style.color == :red) == wrong
  expect styled_after(groups, style => style.color == :yellow) == blank
}

test "a verdict names every entry of an alternative, or the one that fails and why" {
  (grid, verdict) = each(
    ("CAPAREPEP", "defensible: 1A CAP, 3D PEP, 5A PEP, 1D CAP"),
    ("CAPAXEPEP", "defensible: 1A CAP, 3D PEP, 5A PEP, 1D CAP"),
    ("CAPAREP_P", "5A P_P is unfinished"),
    ("CAPXREPEP", "1D CXP isn't in the list"),
  )
  frame = frame_after(round_with([grid]), tall_screen, ["sss", enter, enter])
  expect table_in(frame, "Grids that have it")[0].ends_with(verdict)
}

test "the correct answer and unfinished ones can be opened too" {
  correct = screen_after([enter, down, enter])
  expect correct[2..4] == ["CAT is correct, and is in 3 grids.", "It changes no crossing word."]
  expect correct.has("Gus 1 4 correct")
  expect selection_after([down, enter, down, down, enter]) == "Gus 1 4 3D T_X is unfinished"
  expect selection_after([down.repeat(4), enter, down, enter]) == "Gus 1 4 unfinished"
}

test "the arrows start on the grids, and Tab takes them to the crossings" {
  expect selection_after([enter, enter, down]).starts_with("Cyd")
  expect selection_after([enter, enter, "\t", down]).starts_with("3D TEN PEX")
  expect selection_after([enter, enter, "\t\t", down]).starts_with("Cyd")
}

test "Enter on a crossing word opens nothing" {
  expect screen_after([enter, enter, "\t", enter])[0] == "final › 1-Across › CAP"
}

test "an answer that's opened again starts on its first crossing word" {
  expect selection_after([enter, enter, "\t", down, escape, enter, "\t"]).starts_with("3D TEN PEN")
}

test "another answer starts on its first grid" {
  expect selection_after([enter, enter, down, escape, down, enter]).starts_with("Eli")
}

test "opening a grid shows it, with every entry that it missed" {
  expect screen_after([enter, enter, down, down, enter]) == [
    "final › 1-Across › CAP › Abe",
    "Abe: 2 wrong squares, 0 blank squares. Grid 3 of 3.",
    "C A P Entries",
    "A R E Entry Written Verdict",
    "B E X 1A CAP 3D PEX isn't in the list",
    "5A BEX 5A BEX isn't in the list",
    "3D PEX 3D PEX isn't in the list",
    "1-Across: Tom, for one",
    "Solution: CAT",
    "3D PEX isn't in the list",
    "p previous grid escape back q quit",
  ]
}

test "the arrows pick out another of the grid's entries" {
  lines = screen_after([enter, enter, enter, down])
  expect lines.has("3-Down: Perfect score") and lines.has("defensible: 3D PEN, 1A CAP")
  expect styled_after([enter, enter, enter], style => style.color == :cyan and style.underline)
    == "C A"
  expect styled_after(
    [enter, enter, enter, down],
    style => style.color == :cyan and style.underline,
  ) == "E N"
}

test "n and p step through the grids that have the answer, and stop at the ends" {
  (typed, name) = each(("n", "Cyd"), ("nnnn", "Abe"), ("nnp", "Cyd"), ("npp", "Bea"))
  expect screen_after([enter, enter, enter, down, typed])[0] == "final › 1-Across › CAP › {name}"
  expect selection_after([enter, enter, enter, typed, escape]).starts_with(name)
}

test "a perfect grid can be opened" {
  lines = screen_after([enter, down, enter, enter])
  expect lines[1] == "Eli: 0 wrong squares, 0 blank squares. Grid 1 of 3." and lines.has("correct")
}

test "long details leave room for the list, and can be scrolled to their end" {
  round = with_long_clues(small_round(), 200)
  opened = lines_of(frame_after(round, usual_screen, [enter, enter, enter]))
  expect opened.has("B E N 1A CAP defensible: 1A CAP, 3D PEN") and not opened.has("Solution: CAT")

  scrolled = lines_of(frame_after(round, usual_screen, [enter, enter, enter, "\t", end]))
  expect scrolled.has("Solution: CAT")
}

test "a long clue leaves room for the answers and the grids" {
  round = with_long_clues(small_round(), 200)
  expect table_in(frame_after(round, usual_screen, [enter]), "Answers given").size == 3
  expect table_in(frame_after(round, usual_screen, [enter, enter]), "Grids that have it").size == 3
}

test "many crossing words leave room for the grids on a short screen" {
  frame = frame_after(round_with(awkward_grids), (80, 16), ["sss", enter, enter])
  expect selected_row(frame).contains("No.0")
}

test "keys that are typed ahead all count" {
  expect screen_after(["\r\r{down}\rn"])[0] == "final › 1-Across › CAP › Abe"
}

test "every page can be drawn at any size" (columns: u8, rows: u8) {
  _ = frame_after(small_round(), (Int(columns), Int(rows)), [enter, enter, enter, down])
}

// Returns the labels of the entries on the first page.
fn listed_after(groups: [Str]) -> Text {
  first_words = screen_after(groups).map(line => "{line.cut(' ').0}")
  first_words.filter(word => word.size == 2 and word[0].is_digit()).join(" ")
}

test "the filter narrows the list as it's typed, and its letters aren't shortcuts" {
  expect listed_after(["/", "are"]) == "2D 4A"
  expect listed_after(["/", "land"]) == "2D"
  expect screen_after(["/", "qds"]).has("Filter: qds")
  expect screen_after(["/", "qds", enter, enter, down]).has("No entry matches.")
}

test "a filter is kept by Enter, and outlasts a visit to an entry" {
  expect screen_after(["/are\r{down}\r"])[0] == "final › 4-Across"
  expect listed_after(["/are\r\r", escape]) == "2D 4A"
  expect listed_after(["/are\r", "/", " down"]) == "2D"
}

test "a filter can still be typed and kept after Tab or a click on the list" {
  lines = screen_after(["/ar", each("\t", click_on_list), "e", enter])
  expect lines.has("Filter: are") and lines.last()?.ends_with("q quit") == true
}

test "the arrows move in the list while a filter is typed" {
  expect screen_after(["/are", down, enter, enter])[0] == "final › 4-Across"
}

test "Escape clears the filter" {
  expect listed_after([each("/are", "/are\r", "d", "d/tom\r"), escape]) == "1A 3D 5A 2D 4A 1D"
}

test "Escape keeps the order, and while a filter is typed it clears just that" {
  expect listed_after(["sssd", escape]) == "1A 4A 5A 1D 2D 3D"
  expect listed_after(["d/tom", escape]) == "1A 3D"
}

test "the title says which order the list is in" {
  (typed, order) =
    each(("s", "most often wrong first"), ("ss", "most often blank first"), ("sss", "by number"))
  expect screen_after([typed])[2] == "Grids that missed each entry: 6 of 6 entries, {order}"
}

test "q quits from every page, but not while a filter is typed" {
  typed = each(ways_in)
  var session = Session.new(small_round(), usual_screen)
  _ = session.draw_after("{typed}q")
  expect session.screen.has_quit() == not typed.ends_with("/")
}

test "d keeps the list to defensible entries, and s goes round the orders" {
  expect listed_after(["d"]) == "1A 3D" and screen_after(["d"]).has("Filter: (defensible only)")
  expect listed_after(["sss"]) == "1A 4A 5A 1D 2D 3D"
  expect listed_after([each("dd", "ssss")]) == listed_after([])
}

test "a changed list starts at its top" {
  expect selection_after([down.repeat(5), "d"]).starts_with("1A")
  expect selection_after([down.repeat(5), "/are\r"]).starts_with("2D")
}

// Keys that reach each page, and each filter.
const ways_in: List<Str> = ["", "/", "\r", "\r\r", "\r\r\r", "h", "h\r", "h\r\r", "c", "c/", "c\r"]

test "no keys or clicks lead to a page that can't be drawn" (choices: List<u8>) {
  var session = Session.new(small_round(), smallest_screen)
  _ = session.draw_after(each(ways_in))
  for choice in choices.first_items(60) {
    events = session.screen.active_events()
    session.screen.send_event(events[choice % events.size])
    expect session.draw().text().starts_with("final")
    expect session.state.page is :entries | :roster or not session.state.is_typing_query
  }
}

// Types the keys, and then makes some of the moves that each screen listens for, other than q.
fn wander(keys: Str, choices: [u8]) -> Session {
  var session = Session.new(small_round(), smallest_screen)
  _ = session.draw_after(keys)
  for choice in choices.first_items(20) {
    events = session.screen.active_events().filter(event => event is not :key(:char('q'), _))
    session.screen.send_event(events[choice % events.size])
    _ = session.draw()
  }

  session
}

fn typed_size(state: App) -> Int { state.listing.query.size + state.name_query.size }

test "after any keys or clicks, q either quits or is typed into the filter" (choices: List<u8>) {
  var session = wander(each(ways_in), choices)
  (was_typing, size_before) = (session.state.is_typing_query, typed_size(session.state))
  _ = session.draw_after("q")
  expect session.screen.has_quit() == not was_typing
  expect typed_size(session.state) == size_before + if was_typing { 1 } else { 0 }
}

test "in any table, the underlined letters are just the wrong ones" (choices: List<u8>) {
  var session = wander(each(ways_in), choices)
  for row in session.draw().runs() {
    border = row.find_where(run => run.text.contains("│")) else continue
    for run in row[border..] {
      is_wrong_letter = run.style.color == :red and run.text.chars.any(char => char is 'A'..='Z')
      expect run.style.underline == is_wrong_letter
    }
  }
}

// Cuts the verdict that follows a row's first cells down to whether it's defensible.
fn with_flags(rows: [Text], cell_count: Size) -> List<Text> {
  rows.map(row => {
    flag = if row.contains("defensible") { " defensible" } else { "" }
    row.words().list()[..cell_count].join(" ") + flag
  })
}

table Slip   | symbol: Str {
  in_a_word  | "P"
  in_no_word | "X"
  left_blank | "_"
}

// With few slips in each grid, contestants often give the same answer.
type Slips = List<(u8, Slip)> where it.size <= 4
type Field = List<Slips> where 1 <= it.size <= 8

fn grid_with(slips: Slips) -> Text {
  var squares = model.solution.chars.map(char => "{char}")
  for (position, slip) in slips { squares[position % 9] = slip.symbol }
  squares.join("")
}

fn check_first_page(grids: [Text]) {
  round = round_with(grids)
  expect lines_of(frame_after(round, tall_screen, []))[1] == model.totals_line(grids)
  for keys in ["", "d"] {
    frame = frame_after(round, tall_screen, [keys])
    rows = model.entry_rows(grids, is_defensible_only: keys == "d")
    expect table_in(frame, "Grids that missed each entry: {rows.size} of 6") == rows
    expect frame.text().contains("{rows.size} of 6")
  }
}

// Opens the entry in this row of the clues, the answer that one grid has there, and then that grid.
fn check_way_to_grid(grids: [Text], row: Size, index: Size) {
  round = round_with(grids)
  (clue, grid) = (model.clues[row], grids[index])
  word = clue.word(grid)
  solution_line = "Solution: {clue.word(model.solution)}"

  var keys = "sss{down.repeat(row)}"
  previewed = lines_of(frame_after(round, tall_screen, [keys]))
  expect previewed.last_items(4)[..2] == [clue.line(), model.preview_line(grids, clue)]

  keys += enter
  answers = frame_after(round, tall_screen, [keys])
  expect lines_of(answers)[1..3] == [clue.line(), solution_line]
  expect table_in(answers, "Answers given") == model.answer_rows(grids, clue, Map())

  answer_row = model.answers(grids, clue).find(word) else panic("its answer is listed")
  keys += "{home}{down.repeat(answer_row)}{enter}"
  opened = frame_after(round, tall_screen, [keys])
  expect lines_of(opened)[1..3] == [clue.line(), model.answer_line(grids, clue, word)]
  expect with_flags(table_in(opened, "Grids that have it"), 3)
    == model.attempt_rows(grids, clue, word)

  crossings = model.crossing_rows(grids, clue, word)
  expect table_in(opened, "What it did") == crossings.first_items(8)
  expect table_in(frame_after(round, tall_screen, [keys, "\t", end]), "What it did")
    == crossings.last_items(8)

  grid_row = model.attempts(grids, clue, word).find(index) else panic("its grid is listed")
  keys += "{down.repeat(grid_row)}{enter}"
  shown = frame_after(round, tall_screen, [keys])
  expect lines_of(shown)[0].ends_with("{word} › {model.name_of(index)}")
  expect lines_of(shown).has(clue.line()) and lines_of(shown).has(solution_line)
  expect shown.text().lines()[2..5].map(line => line[..6].replace(" ", "")).join("") == grid
  expect with_flags(table_in(shown, "Entries"), 2) == model.missed_rows(grid, clue)
}

test "the first page has a plain model's figures" (field: Field) {
  check_first_page(field.map(slips => grid_with(slips)))
}

test "the pages on the way to a grid have a plain model's figures" (
  field: Field,
  entry: u8,
  giver: u8,
) {
  check_way_to_grid(
    field.map(slips => grid_with(slips)),
    entry % model.clues.size,
    giver % field.size,
  )
}

test "every page of an awkward round has the model's figures" {
  check_first_page(awkward_grids)
  for row in 0..model.clues.size {
    for index in 0..awkward_grids.size { check_way_to_grid(awkward_grids, row, index) }
  }
}

test "each page shows its selected row and its keys, whatever the clue and the screen" (
  columns: ScreenColumns,
  rows: ScreenRows,
  clue_length: u8,
) {
  round = with_long_clues(round_with(awkward_grids), clue_length)
  for depth, selected in ["1A CAT", "PPP 4", "No.0 3", "1A PPP"] {
    frame = frame_after(round, (columns, rows), ["sss", enter.repeat(depth)])
    expect selected_row(frame).contains(selected)
    expect frame.text().contains("q quit")
  }
}

test "h lists the alternatives, and counts a grid that has one inside a larger one" {
  expect screen_after(["h"]) == [
    "final › Hearings",
    "Hearings: 4 alternatives",
    "Words Listed Grids Ruling",
    "1A CAP, 3D PEN yes 3 undecided",
    "5A BEX, 3D TEX no 2 undecided",
    "1A COT, 2D ORE no 1 undecided",
    "1A CAP, 5A BEX, 3D PEX no 1 undecided",
    "1A CAP, 3D PEN",
    "a accept r reject u undo enter grids escape back q quit",
  ]
}

test "alternatives that tie go by their squares, and then by their letters" {
  round = round_with(["CATAREBEA", "YAPAREBEN", "WAZAREBEN", "ZZTAREBEN", "VATAREBEN"])
  expect table_in(frame_after(round, tall_screen, ["h"]), "Hearings").map(row => row[..6])
    == ["1A VAT", "1A ZZT", "1A WAZ", "1A YAP", "5A BEA"]
}

test "the hearings open even if no entry matches, or if there are none" {
  expect screen_after(["/zzz\r", "h"])[0] == "final › Hearings"
  expect screen_after(["/", "h"]).has("Filter: h")
  expect lines_of(frame_after(round_with(["CAT___BEN"]), usual_screen, ["h", enter, "a"]))
    .has("No entry has a wrong letter.")
}

test "c lists every contestant, below the round's totals" {
  expect screen_after(["c"]) == [
    "final › Contestants",
    "In all: 6 wrong, 4 blank, 0 forgiven, 2 perfect.",
    "Contestants, after the rulings: 7 of 7",
    "Contestant Wrong Blank Forgiven Perfect",
    "Abe 2 · · no",
    "Bea 1 · · no",
    "Cyd 1 · · no",
    "Dov 1 · · no",
    "Eli · · · yes",
    "Fay · · · yes",
    "Gus 1 4 · no",
    "/ filter enter grid escape back q quit",
  ]
}

fn names_after(groups: [Str]) -> Text {
  rows = table_in(frame_after(small_round(), usual_screen, groups), "Contestants")
  rows.map(row => "{row.cut(' ').0}").join(" ")
}

test "the filter finds any part of a name in either case, and leaves the totals alone" {
  expect names_after(["c/", each("be", "BE")]) == "Abe Bea"
  expect screen_after(["c/be"])[1] == screen_after(["c"])[1]
  expect screen_after(["c/", "hq", enter, enter]).has("No name matches.")
  expect selection_after(["c", end, "/e", enter]).starts_with("Abe")
}

test "Escape clears a name before it goes back, and no other key goes back while one is typed" {
  expect names_after([each("c/be", "c/be\r"), escape]) == names_after(["c"])
  expect screen_after(["c/", left, backspace])[0] == "final › Contestants"
  expect names_after(["c/be\r", left, "c"]) == names_after(["c"])
}

test "Enter on an alternative lists those who have it" {
  expect screen_after(["h", enter])[0] == "final › Hearings › 1A CAP, 3D PEN"
  expect names_after(["h", enter]) == "Abe Bea Cyd"
  expect names_after(["h", down, enter]) == "Abe Gus"
}

test "going back from a new page returns to the row that opened it" {
  back = each(escape, left, backspace)
  expect selection_after([down, down, each("h", "c"), down, back]).starts_with("5A BEN")
  expect selection_after(["h", down, down, enter, back]).starts_with("1A COT")
}

test "Enter on a contestant opens their grid, on the first entry that they missed" {
  expect screen_after(["c", end, enter])[..9] == [
    "final › Contestants › Gus",
    "Gus: 1 wrong square, 4 blank squares. Grid 7 of 7.",
    "C A T Entries",
    "A _ _ Entry Written Verdict",
    "_ _ X 4A A__ unfinished",
    "5A __X 5A __X is unfinished",
    "1D CA_ unfinished",
    "2D A__ unfinished",
    "3D T_X 3D T_X is unfinished",
  ]
  expect selection_after(["c", end, enter]).contains("4A A__")
}

test "a grid that has an alternative opens on that" {
  expect screen_after(["h", down, enter, enter]).has("5-Across: Big London bell")
}

test "a perfect contestant's grid lists all the entries" {
  frame = frame_after(small_round(), usual_screen, ["c/eli\r", enter])
  expect table_in(frame, "Entries").map(row => row[..2]) == ["1A", "4A", "5A", "1D", "2D", "3D"]
}

test "n and p step through the list of contestants that a grid came from, and stop at the ends" {
  (list, typed, name) = each(
    ("c", "nnn", "Dov"),
    ("c", "npp", "Abe"),
    ("c/y\r", "nnn", "Fay"),
    ("h{down}\r", "nn", "Gus"),
    ("h{down}\r", "np", "Abe"),
  )
  expect screen_after([list, enter, typed])[0].ends_with("› {name}")
  expect selection_after([list, enter, typed, escape]).starts_with(name)
}

// Makes each ruling by its key, on the alternative in that row, and then reads the new pages.
fn check_rulings(grids: [Text], steps: [(u8, Ruling)]) {
  (round, alternatives) = (round_with(grids), model.alternatives(grids, Map()))
  var keys = "h", made = Map<Text, Text>()
  for (choice, ruling) in if alternatives.is_empty() { [] } else { steps } {
    row = choice % alternatives.size
    keys += "{home}{down.repeat(row)}{ruling.name[..1]}"
    made[alternatives[row]] = ruling.name
  }

  check_ruled_pages(grids, round, keys, made)
}

// The keys have to make these rulings, and end on the hearings page.
fn check_ruled_pages(grids: [Text], round: Round, keys: Str, made: Map<Text, Text>) {
  var session = Session.new(round, tall_screen, "rulings.txt")
  expect table_in(session.draw_after(keys), "Hearings") == model.hearing_rows(grids, made)
  for row, each in model.alternatives(grids, made) {
    holders = session.draw_after("{home}{down.repeat(row)}{enter}")
    expect table_in(holders, "Contestants") == model.contestant_rows(grids, made, each)
    _ = session.draw_after(left)
  }

  everyone = session.draw_after("{left}c")
  rows = model.contestant_rows(grids, made, model.solution)
  expect lines_of(everyone)[1] == model.ruled_totals_line(grids, made)
  expect table_in(everyone, "Contestants") == rows
  expect results.as_csv(round, session.state.rulings).lines()[1..].join("\n")
    == rows.join("\n").replace("·", "0").replace(" ", ",")

  for index, grid in grids {
    drawn = session.draw_after(if index == 0 { enter } else { "n" })
    expect green_squares(drawn) == model.forgiven(grid, made)
  }

  for clue in model.clues {
    listed = session.draw_after(to_entry(clue.label))
    expect table_in(listed, "Answers given") == model.answer_rows(grids, clue, made)
  }
}

// Returns the positions that are green in a drawn grid of the small puzzle.
fn green_squares(frame: Frame) -> List<Int> {
  styles = frame.runs()[2..5]
    .map(row => row.flat_map(run => List.filled(run.text.char_count(), run.style)))
  List.filled_by(9, at => at).filter(at => styles[at / 3][2 * (at % 3)].color == :green)
}

type RulingSteps = List<(u8, Ruling)> where it.size <= 12

test "after any rulings, the new pages and the results have a plain model's figures" (
  field: Field,
  steps: RulingSteps,
) with Fs, Disk, FileInfo, FileControl = FakeDisk.new() {
  check_rulings(field.map(slips => grid_with(slips)), steps)
}

// A ruling on the answer that one grid has for one entry.
data AnswerStep { entry: u8, giver: u8, is_on_own_page: Bool, ruling: Ruling }
type AnswerSteps = List<AnswerStep> where it.size <= 12

fn check_answer_rulings(grids: [Text], steps: [AnswerStep]) {
  var keys = "", made = Map<Text, Text>()
  for step in steps {
    clue = model.clues[step.entry % model.clues.size]
    word = clue.word(grids[step.giver % grids.size])
    row = model.answers(grids, clue).find(word) else panic("its answer is listed")
    keys += "{to_entry(clue.label)}{home}{down.repeat(row)}"
    if step.is_on_own_page { keys += enter }
    keys += step.ruling.name[..1]
    if model.ruling_on(clue, word, made) is not none {
      made[model.alone(clue, word)] = step.ruling.name
    }
  }

  check_ruled_pages(grids, round_with(grids), "{keys}{to_first_page}h", made)
}

test "after any rulings on answers, the pages and the results have a plain model's figures" (
  field: Field,
  steps: AnswerSteps,
) with Fs, Disk, FileInfo, FileControl = FakeDisk.new() {
  set_time_limit(120s)
  check_answer_rulings(field.map(slips => grid_with(slips)), steps)
}

test "two accepted answers that cross, and one with a blank, have the model's figures"
    with Fs, Disk, FileInfo, FileControl = FakeDisk.new() {
  // CAP and BEX together make PEX, which nobody accepted. P_T leaves its writer a blank.
  check_answer_rulings(
    ["CAPAREBEX", "P_TAREBEN"],
    [
      AnswerStep { entry: 0, giver: 0, is_on_own_page: false, ruling: :accepted },
      AnswerStep { entry: 2, giver: 0, is_on_own_page: true, ruling: :accepted },
      AnswerStep { entry: 0, giver: 1, is_on_own_page: true, ruling: :accepted },
    ],
  )
}

test "every choice among overlapping alternatives has the model's figures"
    with Fs, Disk, FileInfo, FileControl = FakeDisk.new() {
  set_time_limit(120s)
  grids: List<Text> = ["PATAREBEN", "CAPAREBEN", "CATAREBEX", "CAPAREBEX", "PAPAREBEX", "PAPA_EBEN"]
  check_rulings(grids, List.filled_by(6, row => (u8(row), each(Ruling.accepted, Ruling.rejected))))
}

test "a ruling changes nothing else on an answer's page"
    with Fs, Disk, FileInfo, FileControl = FakeDisk.new() {
  var session = Session.new(small_round(), usual_screen, "rulings.txt")
  before = session.draw_after("{enter}{enter}").text()
  ruling = each(Ruling.accepted, Ruling.rejected)
  expect session.draw_after(ruling.name[..1]).text() == before.replace("undecided", ruling.name)
}

test "no key but a ruling's changes a file" (choices: List<u8>)
    with Fs, Disk, FileInfo, FileControl = FakeDisk.new() {
  var session = Session.new(small_round(), smallest_screen, "rulings.txt")
  _ = session.draw_after(each(ways_in))
  for choice in choices.first_items(20) {
    events = session.screen.active_events()
    event = events[choice % events.size]
    is_ruling = session.state.page is :hearings | :answers | :crossings
      and event is :key(:char('a' | 'r' | 'u'), _)
    changes_before = Fs.changes_tried
    session.screen.send_event(event)
    _ = session.draw()
    expect is_ruling or Fs.changes_tried == changes_before
  }
}

test "each new page shows its selected row and its keys on any screen" (
  columns: ScreenColumns,
  rows: ScreenRows,
) {
  for (keys, selected) in [("ha", "1A CAP"), ("h\r", "Abe"), ("c/g\r", "Gus"), ("c\r", "1A CAP")] {
    frame = frame_after(small_round(), (columns, rows), [keys])
    expect selected_row(frame).contains(selected)
    expect frame.text().contains("q quit")
  }
}

test "every new page can be drawn at any size" (columns: u8, rows: u8) {
  _ = frame_after(small_round(), (Int(columns), Int(rows)), ["h", "a", enter, "/", enter, enter])
}

fn has_notice_after(groups: [Str]) -> Bool {
  screen_after(groups).any(line => line.contains("has to be named"))
}

test "why a ruling on an answer wasn't made is shown until the answer or the page changes" {
  for keys in ["a", "r", "a{up}", "r{up}", "au", "ru"] { expect has_notice_after([enter, keys]) }
  for keys in ["", down, "\t", "\t{down}", "u"] {
    expect has_notice_after([enter, enter, "a", keys])
  }

  for keys in [
    down,
    "{down}{up}",
    click_on_list,
    enter,
    "{enter}{left}",
    "{left}{enter}",
    "{left}h",
  ] {
    expect not has_notice_after([enter, "a", keys])
  }

  for keys in [left, "{left}{enter}", "{enter}{left}"] {
    expect not has_notice_after([enter, enter, "a", keys])
  }

  expect not has_notice_after(["ha", left, enter])
}

test "an answer that's only blanks and right letters has no ruling, and the keys say why" {
  lines = screen_after([down.repeat(4), enter, down, each("", enter), each("a", "r", "u")])
  expect lines.last_items(3)[..2] == [
    "It has no wrong letter to rule on, and a blank can't be forgiven.",
    "a accept r reject u undo",
  ]
}

test "a ruling leaves the judge in the same row of either table on an answer's page"
    with Fs, Disk, FileInfo, FileControl = FakeDisk.new() {
  (keys, selected) = each((down, "Cyd"), ("\t{down}", "PEX"))
  var session = Session.new(small_round(), smallest_screen, "rulings.txt")
  frame = session.draw_after("{enter}{enter}{keys}r")
  expect frame.text().contains("Ruling: rejected") and selected_row(frame).contains(selected)
}

type NameLength = Int where 1 <= it <= 200

test "a failed ruling leaves room for the selected row, its ruling, the reason and the keys" (
  columns: ScreenColumns,
  rows: ScreenRows,
  clue_length: u8,
  name_length: NameLength,
) {
  check_failed_ruling((columns, rows), clue_length, name_length)
}

test "a failed ruling fits the smallest screen, however long the clue and the file's name" {
  check_failed_ruling(smallest_screen, each(0, 100), each(1, 50, 100, 150, 200))
}

fn check_failed_ruling(size: (Int, Int), clue_length: Size, name_length: Int) {
  round = with_long_clues(round_with(awkward_grids), clue_length)
  name = "r".repeat(name_length)
  var disk = FakeDisk.new()
  disk.files[name] = []
  with Fs, Disk, FileInfo, FileControl = take disk {
    for (keys, selected) in [
      ("sss\ra", "PPP 4"),
      ("sss\r\r{down}a", "No.1 6"),
      ("sss\r\r{end}a", "No.3 6"),
    ] {
      var session = Session.new(round, size, "./{name}")
      frame = session.draw_after(keys)
      lines = lines_of(frame)
      expect selected_row(frame).contains(selected)
      expect lines[..lines.size - 2].join(" ").ends_with("it isn't a rulings file.")
      expect lines[lines.size - 2] == "a accept r reject u undo Ruling: undecided"
      expect frame.text().contains("q quit")
    }
  }
}

// Every square of the one grid is wrong, so its alternative changes every entry.
fn round_with_long_words(side: Size) -> Round {
  puzzle = Puzzle.new(fixture.grid_of("{"A".repeat(side)} ".repeat(side)))
  grid = fixture.grid_of("{"B".repeat(side)} ".repeat(side))
  ann = Contestant.new("Ann", grid, puzzle.solution)
  Round.new(puzzle, List.filled(puzzle.entries.size, ""), [ann], WordList.parse("a"))
}

test "the message that rulings have changed fits the smallest screen, however long their words"
    with Fs, Disk, FileInfo, FileControl = FakeDisk.new() {
  round = with_long_clues(round_with_long_words(each(3, 15, 21, 25, 30)), 100)
  (keys, selected) = each(("", "BBB"), (enter, "Ann"), ("{left}h", "1A BBB"))
  var session = Session.new(round, smallest_screen, "rulings.txt")
  _ = session.draw_after("{enter}a")
  older = copy Fs.files["rulings.txt"]
  _ = session.draw_after("{left}{down}{enter}r")
  Fs.files["rulings.txt"] = older

  frame = session.draw_after("{to_entry("1A")}{keys}r")
  shown = lines_of(frame).join(" ")
  expect shown.contains("1 ruling has changed in the file. ") and shown.contains(" was rejected.")
  expect selected_row(frame).contains(selected) and shown.contains("q quit")
}
