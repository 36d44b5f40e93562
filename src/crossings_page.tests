import system { FakeDisk }
import server/scenarios { read_file }
import ./fixture { awkward_grids, round_with, small_round }
import ./frames { selected_row, table_in }
import ./keyboard { down, end, enter, escape, to_entry }
import ./rulings { Ruling }
import ./sample { key_names, letters_on, open, press, quit, results, selection, with_sample }
import ./session {
  Session, frame_after, screen_after, selection_after, smallest_screen, tall_screen, usual_screen,
}

test "opening an answer shows what it did to the crossing words, and who wrote it" {
  expect screen_after([enter, enter]) == [
    "final › 1-Across › CAP",
    "1-Across: Tom, for one",
    "CAP for CAT, in 3 grids.",
    "What it did to the crossing words",
    "Entry Solution Became Grids Listed Clue",
    "3D TEN PEN 2 yes Perfect score",
    "3D TEN PEX 1 no Perfect score",
    "Grids that have it, and all the squares that each missed",
    "Contestant Wrong Blank Verdict",
    "Bea 1 · defensible: 1A CAP, 3D PEN",
    "Cyd 1 · defensible: 1A CAP, 3D PEN",
    "Abe 2 · 3D PEX isn't in the list",
    "a accept r reject u undo Ruling: undecided",
    "enter grid tab crossings escape back q quit",
  ]
}

test "a crossing word that has a blank isn't listed" {
  expect screen_after([down, enter, end, enter])[4..7] == [
    "Entry Solution Became Grids Listed Clue",
    "4A ARE A__ 1 no Exist",
    "5A BEN __X 1 no Big London bell",
  ]
}

test "a verdict names every entry of an alternative, or the one that fails and why" {
  (grid, verdict) = each(
    ("CAPAREPEP", "defensible: 1A CAP, 3D PEP, 5A PEP, 1D CAP"),
    ("CAPAXEPEP", "defensible: 1A CAP, 3D PEP, 5A PEP, 1D CAP"),
    ("CAPAREP_P", "5A P_P is unfinished"),
    ("CAPXREPEP", "1D CXP isn't in the list"),
  )
  frame = frame_after(round_with([grid]), tall_screen, ["sss", enter, enter])
  expect table_in(frame, "Grids that have it")[0].ends_with(verdict)
}

test "the correct answer and unfinished ones can be opened too" {
  correct = screen_after([enter, down, enter])
  expect correct[2..4] == ["CAT is correct, and is in 3 grids.", "It changes no crossing word."]
  expect correct.has("Gus 1 4 correct")
  expect selection_after([down, enter, down, down, enter]) == "Gus 1 4 3D T_X is unfinished"
  expect selection_after([down.repeat(4), enter, down, enter]) == "Gus 1 4 unfinished"
}

test "the arrows start on the grids, and Tab takes them to the crossings" {
  expect selection_after([enter, enter, down]).starts_with("Cyd")
  expect selection_after([enter, enter, "\t", down]).starts_with("3D TEN PEX")
  expect selection_after([enter, enter, "\t\t", down]).starts_with("Cyd")
}

test "Enter on a crossing word opens nothing" {
  expect screen_after([enter, enter, "\t", enter])[0] == "final › 1-Across › CAP"
}

test "an answer that's opened again starts on its first crossing word" {
  expect selection_after([enter, enter, "\t", down, escape, enter, "\t"]).starts_with("3D TEN PEN")
}

test "another answer starts on its first grid" {
  expect selection_after([enter, enter, down, escape, down, enter]).starts_with("Eli")
}

test "many crossing words leave room for the grids on a short screen" {
  frame = frame_after(round_with(awkward_grids), (80, 16), ["sss", enter, enter])
  expect selected_row(frame).contains("No.0")
}

test "a ruling changes nothing else on an answer's page"
    with Fs, Disk, FileInfo, FileControl = FakeDisk.new() {
  var session = Session.new(small_round(), usual_screen, "rulings.txt")
  before = session.draw_after("{enter}{enter}").text()
  ruling = each(Ruling.accepted, Ruling.rejected)
  expect session.draw_after(ruling.name[..1]).text() == before.replace("undecided", ruling.name)
}

test "a ruling leaves the judge in the same row of either table on an answer's page"
    with Fs, Disk, FileInfo, FileControl = FakeDisk.new() {
  (keys, selected) = each((down, "Cyd"), ("\t{down}", "PEX"))
  var session = Session.new(small_round(), smallest_screen, "rulings.txt")
  frame = session.draw_after("{enter}{enter}{keys}r")
  expect frame.text().contains("Ruling: rejected") and selected_row(frame).contains(selected)
}

test "an answer that isn't listed can be accepted on its own page" with scenarios {
  with_sample(() => {
    app = open()
    shown = press(app, "{to_entry("1A")}\r{down}a")
    expect shown[0].ends_with("1-Across › RAP") and shown.has("{key_names} Ruling: accepted")
    expect selection(app).starts_with("Hugo Brandt")
    _ = press(app, "\r")
    expect letters_on(app, :green) == "R" and letters_on(app, :red) == "P"
    quit(app)
    expect results().has("Greta Lund,0,0,1,yes") and results().has("Hugo Brandt,1,0,1,no")
  })
}

test "a ruling on an answer that can't be saved isn't made" with scenarios {
  with_sample(() => {
    app = open()
    _ = press(app, "{to_entry("19A")}a")
    saved = read_file("rulings.txt")
    scenarios.set_disk_fault(:full)
    shown = press(app, "{to_entry("1A")}{end}\ra")
    expect shown[0].ends_with("1-Across › GAP") and shown.has("{key_names} Ruling: undecided")
    expect shown.join(" ")
      .contains("can't be saved, so it wasn't made. rulings.txt: the disk is full")

    scenarios.set_disk_fault(:ok)
    expect read_file("rulings.txt") == saved and results().has("Ben Ortiz,0,0,1,yes")
    retried = press(app, "a")
    expect retried.has("{key_names} Ruling: accepted") and not retried.join(" ").contains("can't")
    quit(app)
  })
}
