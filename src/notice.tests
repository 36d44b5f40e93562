// How long a message about a ruling lasts, and that it leaves room for the rest of its page.
import system { FakeDisk }
import server/scenarios
import ./contestant { Contestant }
import ./fixture { awkward_grids, round_with, with_long_clues }
import ./frames { lines_of, selected_row }
import ./keyboard { click_on_list, down, end, enter, left, to_entry, up }
import ./puzzle { Puzzle }
import ./round { Round }
import ./sample { open, press, quit, with_sample }
import ./session { ScreenColumns, ScreenRows, Session, screen_after, smallest_screen }
import ./word_list { WordList }

type NameLength = Int where 1 <= it <= 200

fn has_notice_after(groups: [Str]) -> Bool {
  screen_after(groups).any(line => line.contains("has to be named"))
}

fn check_failed_ruling(size: (Int, Int), clue_length: Size, name_length: Int) {
  round = with_long_clues(round_with(awkward_grids), clue_length)
  name = "r".repeat(name_length)
  var disk = FakeDisk.new()
  disk.files[name] = []
  with Fs, Disk, FileInfo, FileControl = take disk {
    for (keys, selected) in [
      ("sss\ra", "PPP 4"),
      ("sss\r\r{down}a", "No.1 6"),
      ("sss\r\r{end}a", "No.3 6"),
    ] {
      var session = Session.new(round, size, "./{name}")
      frame = session.draw_after(keys)
      lines = lines_of(frame)
      expect selected_row(frame).contains(selected)
      expect lines[..lines.size - 2].join(" ").ends_with("it isn't a rulings file.")
      expect lines[lines.size - 2] == "a accept r reject u undo Ruling: undecided"
      expect frame.text().contains("q quit")
    }
  }
}

// Every square of the one grid is wrong, so its alternative changes every entry.
fn round_with_long_words(side: Size) -> Round {
  puzzle = Puzzle.new(fixture.grid_of("{"A".repeat(side)} ".repeat(side)))
  grid = fixture.grid_of("{"B".repeat(side)} ".repeat(side))
  ann = Contestant.new("Ann", grid, puzzle.solution)
  Round.new(puzzle, List.filled(puzzle.entries.size, ""), [ann], WordList.parse("a"))
}

test "why a ruling wasn't made at a hearing is shown until another is selected, or they're left" {
  for keys in ["", up, "\t{down}", "{enter}{left}", "{enter}{enter}n{left}{left}"] {
    expect has_notice_after(["ha", keys])
  }

  for keys in [down, "{down}{up}", click_on_list, "{left}h", "{left}c{left}h"] {
    expect not has_notice_after(["ha", keys])
  }
}

test "why a ruling on an answer wasn't made is shown until the answer or the page changes" {
  for keys in ["a", "r", "a{up}", "r{up}", "au", "ru"] { expect has_notice_after([enter, keys]) }
  for keys in ["", down, "\t", "\t{down}", "u"] {
    expect has_notice_after([enter, enter, "a", keys])
  }

  for keys in [
    down,
    "{down}{up}",
    click_on_list,
    enter,
    "{enter}{left}",
    "{left}{enter}",
    "{left}h",
  ] {
    expect not has_notice_after([enter, "a", keys])
  }

  for keys in [left, "{left}{enter}", "{enter}{left}"] {
    expect not has_notice_after([enter, enter, "a", keys])
  }

  expect not has_notice_after(["ha", left, enter])
}

test "a failed ruling leaves room for the selected row, its ruling, the reason and the keys" (
  columns: ScreenColumns,
  rows: ScreenRows,
  clue_length: u8,
  name_length: NameLength,
) {
  check_failed_ruling((columns, rows), clue_length, name_length)
}

test "a failed ruling fits the smallest screen, however long the clue and the file's name" {
  check_failed_ruling(smallest_screen, each(0, 100), each(1, 50, 100, 150, 200))
}

test "the message that rulings have changed fits the smallest screen, however long their words"
    with Fs, Disk, FileInfo, FileControl = FakeDisk.new() {
  round = with_long_clues(round_with_long_words(each(3, 15, 21, 25, 30)), 100)
  (keys, selected) = each(("", "BBB"), (enter, "Ann"), ("{left}h", "1A BBB"))
  var session = Session.new(round, smallest_screen, "rulings.txt")
  _ = session.draw_after("{enter}a")
  older = copy Fs.files["rulings.txt"]
  _ = session.draw_after("{left}{down}{enter}r")
  Fs.files["rulings.txt"] = older

  frame = session.draw_after("{to_entry("1A")}{keys}r")
  shown = lines_of(frame).join(" ")
  expect shown.contains("1 ruling has changed in the file. ") and shown.contains(" was rejected.")
  expect selected_row(frame).contains(selected) and shown.contains("q quit")
}

test "with no rulings file, u clears the message on the hearings page, but not on an answer's"
    with scenarios {
  with_sample(() => {
    message = "To make a ruling, a rulings file has to be named after the word list."
    app = open("round words.txt")
    expect press(app, "ha").has(message)
    contestants = press(app, enter)
    expect contestants[0].ends_with("19A GEL, 15D ELL") and not contestants.has(message)
    expect press(app, left).has(message)
    expect not press(app, "u").has(message)

    expect press(app, "{to_entry("19A")}a").has(message)
    expect press(app, "u").has(message)
    quit(app)
  })
}
