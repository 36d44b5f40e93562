// One judge's rulings file, as the whole program reads and saves it.
import server/scenarios { read_file, run_command }
import ./keyboard { down, end, home, left }
import ./sample {
  has_message, open, operands, press, quit, refusal, replace_in, results, rule, solution,
  with_sample, write_grid,
}

test "another solution's rulings file is refused and left alone, and so is a word list"
    with scenarios {
  with_sample(() => {
    rule("a")
    (saved, words) = (read_file("rulings.txt"), read_file("words.txt"))
    write_grid("solution", solution.replace("TEN", "TEA"))

    flag = each("", "--results")
    expect run_command("{operands} {flag}")
      == refusal("rulings.txt: its rulings were made for another solution")
    expect run_command("round words.txt words.txt {flag}")
      == refusal("words.txt: it isn't a rulings file")
    expect read_file("rulings.txt") == saved and read_file("words.txt") == words
  })
}

test "a ruling outlasts changes to the grids, the word list and the clues" with scenarios {
  with_sample(() => {
    rule("{down}a")
    write_grid("grids/Edith Marsh", solution.replace("GEM", "GEL"))
    replace_in("words.txt", "gap\n", "")
    replace_in("round/clues.txt", "Shade", "Tint")

    app = open()
    expect press(app, "h")[7] == "1A GAP, 1D GEL no 0 accepted"
    expect results().has("Edith Marsh,1,0,0,no")
    expect press(app, "{end}\r").has("No grid has it.")

    // Its row stays, so that a slip can be mended, and it's in force for a grid that comes later.
    expect press(app, "{left}u")[7] == "1A GAP, 1D GEL no 0 undecided"
    _ = press(app, "a{home}r")
    quit(app)
    write_grid("grids/Zoe", solution.replace("TAP#", "GAP#"))
    expect results().last() == "Zoe,0,0,1,yes"
  })
}

test "a kill, a power cut or a bad disk loses no ruling that was shown" with scenarios {
  with_sample(() => {
    rule("a")
    app = open()
    _ = press(app, "h{down}")
    shown = simulate(() => press(app, "a"))
    scenarios.power_loss()

    expect results().has("Ben Ortiz,0,0,1,yes")
    if shown.has("1A GAP, 1D GEL yes 1 accepted") { expect results().has("Edith Marsh,0,0,2,yes") }
  })
}

test "u undoes a ruling that a failed save left in the file, or says that it can't" with scenarios {
  with_sample(() => {
    app = open()
    scenarios.set_disk_fault(:error_after(1))
    expect press(app, "ha").join(" ").contains("may have it all the same")
    expect press(app, "u").join(" ").contains("can't be saved")

    scenarios.set_disk_fault(:ok)
    expect not has_message(press(app, "u")) and results().has("Ben Ortiz,1,0,0,no")
    quit(app)
  })
}
