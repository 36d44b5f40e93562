import server/scenarios { read_file }
import ./fixture { small_round }
import ./frames { lines_of }
import ./keyboard { down, end, enter, escape, home, left, right, to_entry }
import ./sample {
  decided, hearing_rows, key_names, open, press, quit, results, rule, selection, totals,
  with_sample,
}
import ./session { frame_after, screen_after, selection_after, smallest_screen }

test "opening an entry lists its answers by frequency" {
  expect screen_after([each(enter, right)]) == [
    "final › 1-Across",
    "1-Across: Tom, for one",
    "Solution: CAT",
    "Answers given",
    "Answer Grids Wrong squares Blanks Verdict Ruling",
    "CAP 3 1 · defensible in 2 of 3 undecided",
    "CAT 3 · · correct",
    "COT 1 1 · a word, but a crossing fails undecided",
    "a accept r reject u undo Ruling: undecided",
    "enter crossings and grids escape back q quit",
  ]
  expect screen_after([down, enter])[5..9] == [
    "TEN 3 · · correct",
    "PEN 2 1 · defensible in 2 of 2 undecided",
    "PEX 1 2 · not in the list undecided",
    "T_X 1 1 1 unfinished undecided",
  ]
}

test "the answers' headings are shortened before a verdict is cut to make room for a ruling" {
  expect lines_of(frame_after(small_round(), smallest_screen, [enter]))[4..6]
    == ["Answer Grids Wrong Blank Verdict Ruling", "CAP 3 1 · defensible in 2 of 3 undecided"]
  expect lines_of(frame_after(small_round(), (each(66..=80), 16), [enter]))
    .has("COT 1 1 · a word, but a crossing fails undecided")
}

test "an entry opens on its commonest wrong answer, or else on its first" {
  expect selection_after([down, enter]).starts_with("PEN")
  expect selection_after([down.repeat(4), enter]).starts_with("ARE")
}

test "an answer that's only blanks and right letters has no ruling, and the keys say why" {
  lines = screen_after([down.repeat(4), enter, down, each("", enter), each("a", "r", "u")])
  expect lines.last_items(3)[..2] == [
    "It has no wrong letter to rule on, and a blank can't be forgiven.",
    "a accept r reject u undo",
  ]
}

test "an answer shows its ruling wherever that was made, and after a restart" with scenarios {
  with_sample(() => {
    rule("{down}r")
    app = open()
    expect press(app, to_entry("1A")).has("GAP 1 1 · defensible in 1 of 1 rejected")
    expect press(app, to_entry("1D")).has("GEL 1 1 · defensible in 1 of 1 rejected")
    expect press(app, "{end}\r").has("{key_names} Ruling: rejected")
    expect press(app, to_entry("19A")).has("GEL 6 1 · defensible in 5 of 6 undecided")
    _ = press(app, "{to_entry("1D")}{end}a")
    quit(app)

    restarted = open()
    expect press(restarted, to_entry("1A")).has("GAP 1 1 · defensible in 1 of 1 accepted")
    expect results().has("Edith Marsh,1,0,1,no")
    _ = press(restarted, "{end}u")
    rows = hearing_rows(restarted)
    expect rows.size == 5 and decided(rows).is_empty() and results().has("Edith Marsh,2,0,0,no")
    quit(restarted)
  })
}

test "accepting an answer in its entry's list is the same as accepting its hearing" with scenarios {
  with_sample(() => {
    app = open()
    _ = press(app, to_entry("19A"))
    expect selection(app) == "GEL 6 1 · defensible in 5 of 6 undecided"
    _ = press(app, "a")
    expect selection(app) == "GEL 6 1 · defensible in 5 of 6 accepted"

    crossing = press(app, to_entry("15D"))
    expect crossing.has("ELL 5 1 · defensible in 5 of 5 accepted")
    expect crossing.has("EXL 1 2 · not in the list undecided")
    rows = hearing_rows(app)
    expect rows.size == 5 and decided(rows) == ["19A GEL, 15D ELL yes 6 accepted"]
    expect totals(app) == "In all: 6 wrong, 9 blank, 6 forgiven, 6 perfect."
    quit(app)

    other = open("round words.txt other.txt")
    _ = press(other, "ha")
    quit(other)
    expect read_file("rulings.txt") is some(saved) and read_file("other.txt") == saved
  })
}

test "a ruling on an answer is for all that it changes, though no grid has just that"
    with scenarios {
  with_sample(() => {
    app = open()
    before = hearing_rows(app)
    _ = press(app, "{to_entry("17A")}a")
    expect hearing_rows(app)
      == before[..4]
        + ["17A NIX, 15D EXM no 1 accepted", "17A NIX, 19A GEL, 15D EXL no 1 undecided"]
    expect results().has("Farid Aziz,1,0,1,no")

    _ = press(app, "{to_entry("17A")}u")
    expect hearing_rows(app) == before
    quit(app)
  })
}

test "accepting an answer with two wrong letters accepts neither of them alone" with scenarios {
  with_sample(() => {
    app = open()
    _ = press(app, "{to_entry("15D")}{end}a")
    rows = hearing_rows(app)
    expect rows.size == 5 and decided(rows) == ["17A NIX, 19A GEL, 15D EXL no 1 accepted"]
    expect press(app, to_entry("17A")).has("NIX 1 1 · not in the list undecided")
    expect press(app, to_entry("19A")).has("GEL 6 1 · defensible in 5 of 6 undecided")
    expect results().has("Farid Aziz,0,0,2,yes") and results().has("Ben Ortiz,1,0,0,no")
    expect totals(app) == "In all: 10 wrong, 9 blank, 2 forgiven, 4 perfect."
    quit(app)
  })
}

test "the keys do nothing to the correct answer, and nor does u to an undecided one"
    with scenarios {
  with_sample(() => {
    app = open()
    listed = press(app, "{to_entry("19A")}{down}")
    expect selection(app) == "GEM 5 · · correct" and listed.has(key_names)
    for key in ["a", "r", "u"] { expect press(app, key) == listed }

    opened = press(app, "\r")
    expect opened.has(key_names)
    for key in ["a", "r", "u"] { expect press(app, key) == opened }

    _ = press(app, "{left}{home}u")
    expect selection(app).starts_with("GEL")
    quit(app)
    expect read_file("rulings.txt") is none
  })
}

test "no answer is ruled on unless a rulings file is named, as a small screen says" with scenarios {
  with_sample(() => {
    app = open("round words.txt")
    app.resize(60, 16)
    message = "To make a ruling, a rulings file has to be named after the word list."
    expect press(app, "{to_entry("19A")}a").join(" ").contains(message)
    expect selection(app) == "GEL 6 1 · defensible in 5 of 6 undecided"
    expect not press(app, down).join(" ").contains("has to be named")

    shown = press(app, "{home}\ra")
    expect shown.join(" ").contains("{message} {key_names} Ruling: undecided")
    expect selection(app).starts_with("Ben Ortiz")
    expect not press(app, "{left}{left}h").join(" ").contains("has to be named")
    quit(app)
  })
}
