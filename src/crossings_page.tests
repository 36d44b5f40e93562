import system { FakeDisk }
import ./fixture { awkward_grids, round_with, small_round }
import ./frames { selected_row, table_in }
import ./keyboard { down, end, enter, escape }
import ./rulings { Ruling }
import ./session {
  Session, frame_after, screen_after, selection_after, smallest_screen, tall_screen, usual_screen,
}

test "opening an answer shows what it did to the crossing words, and who gave it" {
  expect screen_after([enter, enter]) == [
    "final › 1-Across › CAP",
    "1-Across: Tom, for one",
    "CAP for CAT, in 3 grids.",
    "What it did to the crossing words",
    "Entry Solution Became Grids Listed Clue",
    "3D TEN PEN 2 yes Perfect score",
    "3D TEN PEX 1 no Perfect score",
    "Grids that have it, and all the squares that each missed",
    "Contestant Wrong Blank Verdict",
    "Bea 1 · defensible: 1A CAP, 3D PEN",
    "Cyd 1 · defensible: 1A CAP, 3D PEN",
    "Abe 2 · 3D PEX isn't in the list",
    "a accept r reject u undo Ruling: undecided",
    "enter grid tab crossings escape back q quit",
  ]
}

test "a crossing word that has a blank isn't listed" {
  expect screen_after([down, enter, end, enter])[4..7] == [
    "Entry Solution Became Grids Listed Clue",
    "4A ARE A__ 1 no Exist",
    "5A BEN __X 1 no Big London bell",
  ]
}

test "a verdict names every entry of an alternative, or the one that fails and why" {
  (grid, verdict) = each(
    ("CAPAREPEP", "defensible: 1A CAP, 3D PEP, 5A PEP, 1D CAP"),
    ("CAPAXEPEP", "defensible: 1A CAP, 3D PEP, 5A PEP, 1D CAP"),
    ("CAPAREP_P", "5A P_P is unfinished"),
    ("CAPXREPEP", "1D CXP isn't in the list"),
  )
  frame = frame_after(round_with([grid]), tall_screen, ["sss", enter, enter])
  expect table_in(frame, "Grids that have it")[0].ends_with(verdict)
}

test "the correct answer and unfinished ones can be opened too" {
  correct = screen_after([enter, down, enter])
  expect correct[2..4] == ["CAT is correct, and is in 3 grids.", "It changes no crossing word."]
  expect correct.has("Gus 1 4 correct")
  expect selection_after([down, enter, down, down, enter]) == "Gus 1 4 3D T_X is unfinished"
  expect selection_after([down.repeat(4), enter, down, enter]) == "Gus 1 4 unfinished"
}

test "the arrows start on the grids, and Tab takes them to the crossings" {
  expect selection_after([enter, enter, down]).starts_with("Cyd")
  expect selection_after([enter, enter, "\t", down]).starts_with("3D TEN PEX")
  expect selection_after([enter, enter, "\t\t", down]).starts_with("Cyd")
}

test "Enter on a crossing word opens nothing" {
  expect screen_after([enter, enter, "\t", enter])[0] == "final › 1-Across › CAP"
}

test "an answer that's opened again starts on its first crossing word" {
  expect selection_after([enter, enter, "\t", down, escape, enter, "\t"]).starts_with("3D TEN PEN")
}

test "another answer starts on its first grid" {
  expect selection_after([enter, enter, down, escape, down, enter]).starts_with("Eli")
}

test "many crossing words leave room for the grids on a short screen" {
  frame = frame_after(round_with(awkward_grids), (80, 16), ["sss", enter, enter])
  expect selected_row(frame).contains("No.0")
}

test "a ruling changes nothing else on an answer's page"
    with Fs, Disk, FileInfo, FileControl = FakeDisk.new() {
  var session = Session.new(small_round(), usual_screen, "rulings.txt")
  before = session.draw_after("{enter}{enter}").text()
  ruling = each(Ruling.accepted, Ruling.rejected)
  expect session.draw_after(ruling.name[..1]).text() == before.replace("undecided", ruling.name)
}

test "a ruling leaves the judge in the same row of either table on an answer's page"
    with Fs, Disk, FileInfo, FileControl = FakeDisk.new() {
  (keys, selected) = each((down, "Cyd"), ("\t{down}", "PEX"))
  var session = Session.new(small_round(), smallest_screen, "rulings.txt")
  frame = session.draw_after("{enter}{enter}{keys}r")
  expect frame.text().contains("Ruling: rejected") and selected_row(frame).contains(selected)
}
