import server/scenarios
import ./fixture { small_round }
import ./frames { table_in }
import ./keyboard { backspace, down, end, enter, escape, left, to_first_page }
import ./sample {
  frame_of, letters_on, open, press, quit, solution, totals, with_sample, write_grid,
}
import ./session { frame_after, screen_after, selection_after, usual_screen }

fn names_after(groups: [Str]) -> Text {
  rows = table_in(frame_after(small_round(), usual_screen, groups), "Contestants")
  rows.map(row => "{row.cut(' ').0}").join(" ")
}

test "c lists every contestant, below the round's totals" {
  expect screen_after(["c"]) == [
    "final › Contestants",
    "In all: 6 wrong, 4 blank, 0 forgiven, 2 perfect.",
    "Contestants, after the rulings: 7 of 7",
    "Contestant Wrong Blank Forgiven Perfect",
    "Abe 2 · · no",
    "Bea 1 · · no",
    "Cyd 1 · · no",
    "Dov 1 · · no",
    "Eli · · · yes",
    "Fay · · · yes",
    "Gus 1 4 · no",
    "/ filter enter grid escape back q quit",
  ]
}

test "the filter finds any part of a name in either case, and leaves the totals alone" {
  expect names_after(["c/", each("be", "BE")]) == "Abe Bea"
  expect screen_after(["c/be"])[1] == screen_after(["c"])[1]
  expect screen_after(["c/", "hq", enter, enter]).has("No name matches.")
  expect selection_after(["c", end, "/e", enter]).starts_with("Abe")
}

test "Escape clears a name before it goes back, and no other key goes back while one is typed" {
  expect names_after([each("c/be", "c/be\r"), escape]) == names_after(["c"])
  expect screen_after(["c/", left, backspace])[0] == "final › Contestants"
  expect names_after(["c/be\r", left, "c"]) == names_after(["c"])
}

test "Enter on an alternative lists those who have it" {
  expect screen_after(["h", enter])[0] == "final › Hearings › 1A CAP, 3D PEN"
  expect names_after(["h", enter]) == "Abe Bea Cyd"
  expect names_after(["h", down, enter]) == "Abe Gus"
}

test "a ruling changes the contestants' figures, and not the first page's" with scenarios {
  with_sample(() => {
    app = open()
    first_page = press(app, "")
    expect first_page.has("19A GEM It may be set 7 6 1 5")

    _ = press(app, "ha")
    expect totals(app) == "In all: 6 wrong, 9 blank, 6 forgiven, 6 perfect."
    expect press(app, "") == first_page
    quit(app)
  })
}

test "an alternative leads to its grids, and a name to a perfect one" with scenarios {
  with_sample(() => {
    app = open()
    expect press(app, "ha\r")[4..11] == [
      "Ben Ortiz · · 1 yes",
      "Carmen Liu · · 1 yes",
      "Edith Marsh 1 · 1 no",
      "Farid Aziz 1 · 1 no",
      "Ines Duarte · · 1 yes",
      "Jon Achebe · 4 1 no",
      "/ filter enter grid escape back q quit",
    ]
    expect press(app, "{down.repeat(3)}\r")[0].ends_with("Farid Aziz")
    expect letters_on(app, :green) == "L" and letters_on(app, :red) == "X"
    expect press(app, "n")[0].ends_with("Ines Duarte")

    expect press(app, "{to_first_page}c/SATO\r")[3..6] == [
      "Contestants, after the rulings: 1 of 12",
      "Contestant Wrong Blank Forgiven Perfect",
      "Kim Sato · · · yes",
    ]
    expect press(app, "\r")[1] == "Kim Sato: 0 wrong squares, 0 blank squares. Grid 1 of 1."
    quit(app)
  })
}

test "names are ordered with their .txt, found in any script, and left out for a leading dot"
    with scenarios {
  with_sample(() => {
    for name in ["Cæsar Ruiz", "Андрей", "Ann", "Ann Lee", ".38 Special"] {
      write_grid("grids/{name}", solution)
    }

    app = open()
    expect press(app, "c").has("Contestants, after the rulings: 16 of 16")
    expect table_in(frame_of(app), "Contestants")[1..3] == ["Ann Lee · · · yes", "Ann · · · yes"]
    for (query, found) in [("caesar", "Cæsar Ruiz"), ("АНДРЕЙ", "Андрей")] {
      _ = press(app, "{left}c/{query}{enter}")
      expect table_in(frame_of(app), "Contestants") == ["{found} · · · yes"]
    }

    expect press(app, "{left}c/андреи{enter}").has("No name matches.")
    quit(app)
  })
}
