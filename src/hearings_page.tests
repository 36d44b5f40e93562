import server/scenarios { HostProcess, read_file, run_command }
import ./fixture { round_with }
import ./frames { lines_of, table_in }
import ./keyboard { down, end, enter, escape, home, left }
import ./sample {
  letters_on, open, operands, press, quit, results, results_with_gel, solution, totals, with_sample,
  write_grid,
}
import ./session { frame_after, screen_after, tall_screen, usual_screen }

// Accepts the alternative whose row begins with this, on the hearings page.
fn accept(app: HostProcess, row_start: Str) {
  rows = press(app, home)[3..]
  row = rows.find_where(line => line.starts_with(row_start)) else panic("there's no {row_start}")
  expect press(app, "{down.repeat(row)}a")[3 + row].ends_with("accepted")
}

test "h lists the alternatives, and counts a grid that has one inside a larger one" {
  expect screen_after(["h"]) == [
    "final › Hearings",
    "Hearings: 4 alternatives",
    "Words Listed Grids Ruling",
    "1A CAP, 3D PEN yes 3 undecided",
    "5A BEX, 3D TEX no 2 undecided",
    "1A COT, 2D ORE no 1 undecided",
    "1A CAP, 5A BEX, 3D PEX no 1 undecided",
    "1A CAP, 3D PEN",
    "a accept r reject u undo enter grids escape back q quit",
  ]
}

test "alternatives that tie go by their squares, and then by their letters" {
  round = round_with(["CATAREBEA", "YAPAREBEN", "WAZAREBEN", "ZZTAREBEN", "VATAREBEN"])
  expect table_in(frame_after(round, tall_screen, ["h"]), "Hearings").map(row => row[..6])
    == ["1A VAT", "1A ZZT", "1A WAZ", "1A YAP", "5A BEA"]
}

test "the hearings open even if no entry matches, or if there are none" {
  expect screen_after(["/zzz\r", "h"])[0] == "final › Hearings"
  expect screen_after(["/", "h"]).has("Filter: h")
  expect lines_of(frame_after(round_with(["CAT___BEN"]), usual_screen, ["h", enter, "a"]))
    .has("No entry has a wrong letter.")
}

test "the sample has five alternatives, and browsing them makes no file" with scenarios {
  with_sample(() => {
    app = open()
    expect totals(app) == "In all: 12 wrong, 9 blank, 0 forgiven, 3 perfect."
    expect press(app, "h")[1..8] == [
      "Hearings: 5 alternatives",
      "Words Listed Grids Ruling",
      "19A GEL, 15D ELL yes 6 undecided",
      "1A GAP, 1D GEL yes 1 undecided",
      "1A RAP, 1D REL no 2 undecided",
      "11A TAP, 4D SHEPANG no 2 undecided",
      "17A NIX, 19A GEL, 15D EXL no 1 undecided",
    ]
    _ = press(app, "u")  // There's nothing to undo.
    quit(app)
    expect read_file("rulings.txt") is none
    expect run_command("{operands} --results").exit_code == 1
  })
}

test "a, r and u change a ruling, and a restart shows the same" with scenarios {
  with_sample(() => {
    app = open()
    expect press(app, "ha{end}r").has("17A NIX, 19A GEL, 15D EXL no 1 rejected")
    expect results().has("Farid Aziz,1,0,1,no")
    _ = press(app, "a")
    expect results().has("Farid Aziz,0,0,2,yes")
    expect totals(app) == "In all: 5 wrong, 9 blank, 7 forgiven, 7 perfect."

    shown = press(app, "hu")
    expect shown.has("19A GEL, 15D ELL yes 6 undecided")
    expect shown.has("17A NIX, 19A GEL, 15D EXL no 1 accepted")
    expect results().has("Farid Aziz,0,0,2,yes") and results().has("Ben Ortiz,1,0,0,no")
    expect totals(app) == "In all: 10 wrong, 9 blank, 2 forgiven, 4 perfect."
    quit(app)

    restarted = open()
    expect press(restarted, "h") == shown
    expect totals(restarted) == "In all: 10 wrong, 9 blank, 2 forgiven, 4 perfect."
    quit(restarted)
  })
}

test "two alternatives in one entry aren't both forgiven until they're accepted together"
    with scenarios {
  with_sample(() => {
    write_grid("grids/13 Ned", solution.replace("TAP#", "GAR#"))
    write_grid("grids/129 Orr, Max", solution.replace("TAP#", "TAR#"))
    app = open()
    _ = press(app, "h")
    accept(app, "1A GAP, 1D GEL yes 2")
    accept(app, "1A TAR, 3D RATTERN no 2")
    expect results()[1..3] == ["13 Ned,1,0,1,no", `"129 Orr, Max",0,0,1,yes`]
    expect press(app, "{left}c\r")[0].ends_with("13 Ned")
    expect letters_on(app, :green) == "G" and letters_on(app, :red) == "R"

    _ = press(app, "{left}{left}h")
    accept(app, "1A GAR, 1D GEL, 3D RATTERN no 1")
    expect results()[1] == "13 Ned,0,0,2,yes"
    quit(app)
  })
}

test "no ruling is made unless a rulings file is named" with scenarios {
  with_sample(() => {
    app = open("round words.txt")
    shown = press(app, "h{each("a", "r")}")
    expect shown.has("To make a ruling, a rulings file has to be named after the word list.")
    expect shown.has("19A GEL, 15D ELL yes 6 undecided")
    expect not press(app, down).any(line => line.contains("has to be named"))
    quit(app)
  })
}

test "a ruling that can't be saved isn't made, and the earlier one is kept" with scenarios {
  with_sample(() => {
    app = open()
    _ = press(app, "ha")
    scenarios.set_disk_fault(:full)
    shown = press(app, "{down}a")
    expect shown.join(" ")
      .contains("can't be saved, so it wasn't made. rulings.txt: the disk is full")
    expect shown[3..5] == ["19A GEL, 15D ELL yes 6 accepted", "1A GAP, 1D GEL yes 1 undecided"]

    scenarios.set_disk_fault(:ok)
    expect run_command("{operands} --results").stdout == results_with_gel
    retried = press(app, "a")
    expect retried.has("1A GAP, 1D GEL yes 1 accepted") and not retried.join(" ").contains("can't")
    quit(app)
  })
}
