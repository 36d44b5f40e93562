import server/scenarios
import ./fixture { small_round, with_long_clues }
import ./frames { lines_of, table_in }
import ./keyboard { down, end, enter, escape, left, to_entry }
import ./sample { frame_of, letters_on, open, press, quit, selection, with_sample }
import ./session { frame_after, screen_after, selection_after, styled_after, usual_screen }

test "opening a grid shows it, with every entry that it missed" {
  expect screen_after([enter, enter, down, down, enter]) == [
    "final › 1-Across › CAP › Abe",
    "Abe: 2 wrong squares, 0 blank squares. Grid 3 of 3.",
    "C A P Entries",
    "A R E Entry Written Verdict",
    "B E X 1A CAP 3D PEX isn't in the list",
    "5A BEX 5A BEX isn't in the list",
    "3D PEX 3D PEX isn't in the list",
    "1-Across: Tom, for one",
    "Solution: CAT",
    "3D PEX isn't in the list",
    "p previous grid escape back q quit",
  ]
}

test "the arrows pick out another of the grid's entries" {
  lines = screen_after([enter, enter, enter, down])
  expect lines.has("3-Down: Perfect score") and lines.has("defensible: 3D PEN, 1A CAP")
  expect styled_after([enter, enter, enter], style => style.color == :cyan and style.underline)
    == "C A"
  expect styled_after(
    [enter, enter, enter, down],
    style => style.color == :cyan and style.underline,
  ) == "E N"
}

test "n and p step through the grids that have the answer, and stop at the ends" {
  (typed, name) = each(("n", "Cyd"), ("nnnn", "Abe"), ("nnp", "Cyd"), ("npp", "Bea"))
  expect screen_after([enter, enter, enter, down, typed])[0] == "final › 1-Across › CAP › {name}"
  expect selection_after([enter, enter, enter, typed, escape]).starts_with(name)
}

test "a perfect grid can be opened" {
  lines = screen_after([enter, down, enter, enter])
  expect lines[1] == "Eli: 0 wrong squares, 0 blank squares. Grid 1 of 3." and lines.has("correct")
}

test "long details leave room for the list, and can be scrolled to their end" {
  round = with_long_clues(small_round(), 200)
  opened = lines_of(frame_after(round, usual_screen, [enter, enter, enter]))
  expect opened.has("B E N 1A CAP defensible: 1A CAP, 3D PEN") and not opened.has("Solution: CAT")

  scrolled = lines_of(frame_after(round, usual_screen, [enter, enter, enter, "\t", end]))
  expect scrolled.has("Solution: CAT")
}

test "Enter on a contestant opens their grid, on the first entry that they missed" {
  expect screen_after(["c", end, enter])[..9] == [
    "final › Contestants › Gus",
    "Gus: 1 wrong square, 4 blank squares. Grid 7 of 7.",
    "C A T Entries",
    "A _ _ Entry Written Verdict",
    "_ _ X 4A A__ unfinished",
    "5A __X 5A __X is unfinished",
    "1D CA_ unfinished",
    "2D A__ unfinished",
    "3D T_X 3D T_X is unfinished",
  ]
  expect selection_after(["c", end, enter]).contains("4A A__")
}

test "a grid that has an alternative opens on that" {
  expect screen_after(["h", down, enter, enter]).has("5-Across: Big London bell")
}

test "a perfect contestant's grid lists all the entries" {
  frame = frame_after(small_round(), usual_screen, ["c/eli\r", enter])
  expect table_in(frame, "Entries").map(row => row[..2]) == ["1A", "4A", "5A", "1D", "2D", "3D"]
}

test "n and p step through the list of contestants that a grid came from, and stop at the ends" {
  (list, typed, name) = each(
    ("c", "nnn", "Dov"),
    ("c", "npp", "Abe"),
    ("c/y\r", "nnn", "Fay"),
    ("h{down}\r", "nn", "Gus"),
    ("h{down}\r", "np", "Abe"),
  )
  expect screen_after([list, enter, typed])[0].ends_with("› {name}")
  expect selection_after([list, enter, typed, escape]).starts_with(name)
}

test "a grid that's opened from an answer shows what's forgiven, and keeps its figures"
    with scenarios {
  with_sample(() => {
    app = open()
    shown = press(app, "ha{left}\r\r\r")
    expect shown[1] == "Ben Ortiz: 1 wrong square, 0 blank squares. Grid 1 of 6."
    expect shown[2].ends_with("1 square forgiven")
      and shown.any(line => line.contains("defensible"))
    expect letters_on(app, :green) == "L" and letters_on(app, :red) == ""
    quit(app)
  })
}

test "a grid has its place in the list that it came from, and starts on what led to it"
    with scenarios {
  with_sample(() => {
    (keys, place, picked) = each<(Text, Str, Str)>(
      ("{to_entry("19A")}{enter}{end}", "Grid 6 of 6", "19A GEL"),
      ("h{enter}{down.repeat(3)}", "Grid 4 of 6", "19A GEL"),
      ("c/farid{enter}", "Grid 1 of 1", "17A NIX"),
    )
    app = open()
    expect press(app, "{keys}{enter}")[1]
      == "Farid Aziz: 2 wrong squares, 0 blank squares. {place}."
    expect selection(app).contains(picked)
    expect table_in(frame_of(app), "Entries").map(row => row[..3]) == ["17A", "19A", "15D"]
    quit(app)
  })
}
