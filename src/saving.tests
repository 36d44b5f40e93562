// One judge's rulings file, as the whole program reads and saves it.
import file_details
import server/scenarios { read_file, run_command, write_file }
import ./keyboard { down, end, home, left }
import ./sample {
  has_message, open, operands, press, quit, refusal, replace_in, results, rule, solution, text_of,
  with_sample, write_grid,
}

test "another solution's rulings file is refused and left alone, and so is a word list"
    with scenarios {
  with_sample(() => {
    rule("a")
    (saved, words) = (read_file("rulings.txt"), read_file("words.txt"))
    write_grid("solution", solution.replace("TEN", "TEA"))

    flag = each("", "--results")
    expect run_command("{operands} {flag}")
      == refusal("rulings.txt: its rulings were made for another solution")
    expect run_command("round words.txt words.txt {flag}")
      == refusal("words.txt: it isn't a rulings file")
    expect read_file("rulings.txt") == saved and read_file("words.txt") == words
  })
}

test "a ruling outlasts changes to the grids, the word list and the clues" with scenarios {
  with_sample(() => {
    rule("{down}a")
    write_grid("grids/Edith Marsh", solution.replace("GEM", "GEL"))
    replace_in("words.txt", "gap\n", "")
    replace_in("round/clues.txt", "Shade", "Tint")

    app = open()
    expect press(app, "h")[7] == "1A GAP, 1D GEL no 0 accepted"
    expect results().has("Edith Marsh,1,0,0,no")
    expect press(app, "{end}\r").has("No grid has it.")

    // Its row stays, so that a slip can be mended, and it's in force for a grid that comes later.
    expect press(app, "{left}u")[7] == "1A GAP, 1D GEL no 0 undecided"
    _ = press(app, "a{home}r")
    quit(app)
    write_grid("grids/Zoe", solution.replace("TAP#", "GAP#"))
    expect results().last() == "Zoe,0,0,1,yes"
  })
}

test "a kill, a power cut or a bad disk loses no ruling that was shown" with scenarios {
  with_sample(() => {
    rule("a")
    app = open()
    _ = press(app, "h{down}")
    shown = simulate(() => press(app, "a"))
    scenarios.power_loss()

    expect results().has("Ben Ortiz,0,0,1,yes")
    if shown.has("1A GAP, 1D GEL yes 1 accepted") { expect results().has("Edith Marsh,0,0,2,yes") }
  })
}

test "u undoes a ruling that a failed save left in the file, or says that it can't" with scenarios {
  with_sample(() => {
    app = open()
    scenarios.set_disk_fault(:error_after(1))
    expect press(app, "ha").join(" ").contains("may have it all the same")
    expect press(app, "u").join(" ").contains("can't be saved")

    scenarios.set_disk_fault(:ok)
    expect not has_message(press(app, "u")) and results().has("Ben Ortiz,1,0,0,no")
    quit(app)
  })
}

test "a save drops an editor's byte-order mark and CR LF, and keeps the file's mode"
    with scenarios {
  with_sample(() => {
    rule("a")
    edited = "\u{feff}{text_of("rulings.txt").replace("\n", "\r\n")}"
    write_file("rulings.txt", edited)
    file_details.chmod("rulings.txt", 0o640)

    app = open()
    _ = press(app, "h{down}u")
    expect text_of("rulings.txt") == edited
    _ = press(app, "a")
    quit(app)

    saved = text_of("rulings.txt")
    expect saved.contains(
      "\nRulings:\naccepted 19A GEL, 15D ELL\naccepted 1A GAP, 1D GEL\nChecksum"
    )
    expect saved.starts_with("Rulings made") and not saved.has('\r')
    expect file_details.metadata("rulings.txt", follow: true)?.mode == 0o640
  })
}

test "a file that's no longer UTF-8 is reported by u, and refused at the next start"
    with scenarios {
  with_sample(() => {
    app = open()
    _ = press(app, "ha")
    write_file("rulings.txt", concat([text_of("rulings.txt"), [0xff]]))
    shown = press(app, "{end}u")
    expect shown.join(" ")
      .contains("The ruling can't be saved, so it wasn't made. rulings.txt: it isn't UTF-8 text.")
    expect shown.has("19A GEL, 15D ELL yes 6 accepted")
    quit(app)

    for flag in ["", "--results"] {
      expect run_command("{operands} {flag}") == refusal("rulings.txt: it isn't UTF-8 text")
    }
  })
}

test "a rulings file in a missing folder lets the round open, but takes no ruling" with scenarios {
  with_sample(() => {
    app = open("round words.txt missing/rulings.txt")
    shown = press(app, "ha")
    expect shown.join(" ")
      .contains("can't be saved, so it wasn't made. missing/rulings.txt: no such file or folder.")
    expect shown.has("19A GEL, 15D ELL yes 6 undecided")
    expect not has_message(press(app, "u"))
    quit(app)
  })
}
