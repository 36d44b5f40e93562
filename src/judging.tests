// These tests run the real main on the sample round, on a simulated machine.
import server/scenarios { CommandResult, HostProcess, read_file, run_command, wait, write_file }
import ./keyboard { down, end, escape, home, left, to_entry }
import ./rulings { Ruling }
import ./sample {
  decided, has_message, hearing_rows, open, operands, press, quit, refusal, replace_in, results,
  results_with_gel, rule, saved_rulings, selection, solution, text_of, with_sample, write_grid,
}

test "the results are printed with no terminal" with scenarios {
  with_sample(() => {
    rule("a")
    expect run_command(each("{operands} --results", "--results {operands}"))
      == CommandResult { stdout: results_with_gel }
  })
}

test "the results need the rulings file if one is named, and else are as written" with scenarios {
  with_sample(() => {
    expect run_command("{operands} --results") == refusal("rulings.txt: no such file or folder")
    expect results("round words.txt").has("Ben Ortiz,1,0,0,no")
  })
}

test "a name is printed exactly, in quotes if it needs them" with scenarios {
  with_sample(() => {
    for name in ["129 Orr, Max", "13 \"Ned\"", "-Al"] { write_grid("grids/{name}", solution) }
    expect results("round words.txt")[1..4]
      == ["-Al,0,0,0,yes", `"13 ""Ned""",0,0,0,yes`, `"129 Orr, Max",0,0,0,yes`]
  })
}

test "another solution's rulings file is refused and left alone, and so is a word list"
    with scenarios {
  with_sample(() => {
    rule("a")
    (saved, words) = (read_file("rulings.txt"), read_file("words.txt"))
    write_grid("solution", solution.replace("TEN", "TEA"))

    flag = each("", "--results")
    expect run_command("{operands} {flag}")
      == refusal("rulings.txt: its rulings were made for another solution")
    expect run_command("round words.txt words.txt {flag}")
      == refusal("words.txt: it isn't a rulings file")
    expect read_file("rulings.txt") == saved and read_file("words.txt") == words
  })
}

test "a ruling outlasts changes to the grids, the word list and the clues" with scenarios {
  with_sample(() => {
    rule("{down}a")
    write_grid("grids/Edith Marsh", solution.replace("GEM", "GEL"))
    replace_in("words.txt", "gap\n", "")
    replace_in("round/clues.txt", "Shade", "Tint")

    app = open()
    expect press(app, "h")[7] == "1A GAP, 1D GEL no 0 accepted"
    expect results().has("Edith Marsh,1,0,0,no")
    expect press(app, "{end}\r").has("No grid has it.")

    // Its row stays, so that a slip can be mended, and it's in force for a grid that comes later.
    expect press(app, "{left}u")[7] == "1A GAP, 1D GEL no 0 undecided"
    _ = press(app, "a{home}r")
    quit(app)
    write_grid("grids/Zoe", solution.replace("TAP#", "GAP#"))
    expect results().last() == "Zoe,0,0,1,yes"
  })
}

test "judges who share a rulings file keep each other's rulings" with scenarios {
  with_sample(() => {
    (first, second) = (open(), open())
    first.type_text("ha")
    second.type_text("h{down}a")
    wait(1s)
    expect results().has("Edith Marsh,0,0,2,yes")
    for app in [first, second] { quit(app) }
  })
}

test "judges who rule on different pages at once keep each other's rulings" with scenarios {
  with_sample(() => {
    apps = [open(), open(), open()]
    apps[0].type_text("{to_entry("19A")}a")
    apps[1].type_text("{to_entry("1A")}\ra")
    apps[2].type_text("h{down}a")
    wait(1s)
    expect results().has("Edith Marsh,0,0,2,yes") and results().has("Greta Lund,0,0,1,yes")
    for app in apps { quit(app) }
  })
}

test "a kill, a power cut or a bad disk loses no ruling that was shown" with scenarios {
  with_sample(() => {
    rule("a")
    app = open()
    _ = press(app, "h{down}")
    shown = simulate(() => press(app, "a"))
    scenarios.power_loss()

    expect results().has("Ben Ortiz,0,0,1,yes")
    if shown.has("1A GAP, 1D GEL yes 1 accepted") { expect results().has("Edith Marsh,0,0,2,yes") }
  })
}

test "a rulings file isn't taken for the word list" with scenarios {
  with_sample(() => {
    rule("a")
    saved = text_of("rulings.txt")
    write_file(
      "copy.txt",
      each<Text>(saved, "\u{feff}{saved.replace("\n", "\r\n")}", saved.cut_text("Checksum").0),
    )

    for flag in ["--results", ""] {
      expect run_command("round copy.txt {flag}")
        == refusal("copy.txt: it's a rulings file, and the word list comes first")
    }

    expect results().count(line => line.ends_with("yes")) == 6
  })
}

test "a word list may have a rulings file's other lines" with scenarios {
  with_sample(() => {
    words = text_of("words.txt")
    write_file("words.txt", "Rulings:\naccepted\n{words}")
    app = open()
    expect press(app, "").has("19A GEM It may be set 7 6 1 5")
    quit(app)
  })
}

// Has the judge press a key whose save will fail three seconds after it has replaced the file, and
// calls `meanwhile` on a sound disk. That may take up to two seconds.
fn during_failing_save(app: HostProcess, key: Str, meanwhile: fn()) {
  before = read_file("rulings.txt")
  scenarios.set_disk_fault(:slow(3s))
  app.type_text(key)
  wait(3.5s)
  expect read_file("rulings.txt") != before

  scenarios.set_disk_fault(:ok)
  meanwhile()
  scenarios.main_host().edit_disk(disk => { disk.failing_syncs = 1 })
  wait(5s)
  expect press(app, "").join(" ").contains("can't be saved")
}

test "one judge's failed save doesn't erase the same ruling by another" with scenarios {
  with_sample(() => {
    has_earlier_ruling = each(false, true)
    if has_earlier_ruling { rule("{down}{down}r") }
    (first, second) = (open(), open())
    for app in [first, second] { _ = press(app, "\r") }
    during_failing_save(first, "a", () => { _ = press(second, "a") })

    expect selection(second) == "GEL 6 1 · defensible in 5 of 6 accepted"
    expect run_command("{operands} --results").stdout == results_with_gel
    expect read_file("rulings.txt")?.contains("rejected 1A RAP") == has_earlier_ruling
    for app in [first, second] { quit(app) }
  })
}

// Returns the ruling on GEL that a judge on the hearings page sees.
fn ruling_on_gel(app: HostProcess) -> Text { press(app, "")[3].cut_last(' ').1 else "" }

test "whatever another judge does during a save that fails, it's as if it was never tried"
    with scenarios {
  run_as_written()  // The test above covers the same code with damaged inputs.
  with_sample(() => {
    (earlier, tried) = (each(Ruling.all), each(Ruling.all))
    if tried == earlier { return }

    rule("{earlier.name[..1]}{end}r")
    first = open()
    _ = press(first, "h")

    // The second judge starts before the save or during it, and may press no key.
    (was_open, asked) = (each(true, false), each<Ruling?>(none, :accepted, :rejected, :undecided))
    var second = if was_open { open() } else { none }
    during_failing_save(first, tried.name[..1], () => {
      app = second else open()
      _ = press(app, "h{asked?.name.first_bytes(1) else ""}")
      second = app
    })

    expected = asked else earlier
    expect second is some(app) and ruling_on_gel(app) == expected.name
    expect results().has("Ben Ortiz,0,0,1,yes") == (expected is :accepted)
    expect read_file("rulings.txt")?.contains("rejected 19A GEL") == (expected is :rejected)
  })
}

test "nothing waits over five seconds for a save that has stalled" with scenarios {
  with_sample(() => {
    (first, second) = (open(), open())
    scenarios.set_disk_fault(:slow(20s))
    first.type_text("ha")
    wait(21s)
    scenarios.set_disk_fault(:ok)

    second.type_text("h{down}a")
    wait(4.5s)
    expect press(second, "").join(" ").contains("so it wasn't made. rulings.txt: it's busy.")
    expect run_command("{operands} --results") == refusal("rulings.txt: it's busy")

    wait(20s)
    _ = press(second, "a")
    expect results().has("Edith Marsh,0,0,2,yes")
    for app in [first, second] { quit(app) }
  })
}

test "u undoes a ruling that this judge hasn't seen" with scenarios {
  with_sample(() => {
    (first, second) = (open(), open())
    _ = press(first, "ha{down}a")
    expect not has_message(press(second, "{to_entry("19A")}u"))
    expect decided(hearing_rows(second)) == ["1A GAP, 1D GEL yes 1 accepted"]
    expect results().has("Ben Ortiz,1,0,0,no") and results().has("Edith Marsh,1,0,1,no")

    saved = read_file("rulings.txt")
    _ = press(second, "u")
    expect read_file("rulings.txt") == saved
    for app in [first, second] { quit(app) }
  })
}

test "u undoes a ruling that a failed save left in the file, or says that it can't" with scenarios {
  with_sample(() => {
    app = open()
    scenarios.set_disk_fault(:error_after(1))
    expect press(app, "ha").join(" ").contains("may have it all the same")
    expect press(app, "u").join(" ").contains("can't be saved")

    scenarios.set_disk_fault(:ok)
    expect not has_message(press(app, "u")) and results().has("Ben Ortiz,1,0,0,no")
    quit(app)
  })
}

test "a judge is told when an older copy of the file has dropped rulings" with scenarios {
  with_sample(() => {
    app = open()
    _ = press(app, "ha")
    older = text_of("rulings.txt")
    _ = press(app, "{down}a{down}{down}r")
    write_file("rulings.txt", older)

    app.resize(60, 16)
    (keys, selected) = each<(Text, Str)>(
      ("{home}{down}{down}", "1A RAP"),
      (to_entry("1A"), "RAP"),
      ("{to_entry("1A")}\r", "Greta Lund"),
    )
    expect press(app, "{keys}r")
      .join(" ")
      .contains("2 rulings have changed in the file. 1A GAP, 1D GEL was accepted.")
    expect selection(app).starts_with(selected)

    app.resize(80, 24)
    expect decided(hearing_rows(app))
      == ["19A GEL, 15D ELL yes 6 accepted", "1A RAP, 1D REL no 2 rejected"]
    expect saved_rulings() == ["accepted 19A GEL, 15D ELL", "rejected 1A RAP, 1D REL"]
    expect not has_message(press(app, "{down}a"))
    quit(app)
  })
}

test "a judge is told of no ruling but those that they had, and didn't ask to change"
    with scenarios {
  with_sample(() => {
    (first, second) = (open(), open())
    _ = press(first, "ha")
    expect not has_message(press(second, "h{down}a"))
    scenarios.remove_file("rulings.txt")
    expect not has_message(press(first, "{down}{down}r"))
    expect press(second, "{down}{down}r")
      .has("1 ruling has changed in the file. 1A GAP, 1D GEL was accepted.")

    // The message lasts until the next ruling, if the judge stays on that row.
    expect has_message(press(second, "\t\t")) and not has_message(press(second, "r"))

    expect not has_message(press(first, "{home}r"))
    expect press(second, home).has("19A GEL, 15D ELL yes 6 accepted")
    expect not has_message(press(second, "a"))
    expect saved_rulings()
      == ["accepted 19A GEL, 15D ELL", "rejected 11A TAP, 4D SHEPANG", "rejected 1A RAP, 1D REL"]
    for app in [first, second] { quit(app) }
  })
}

test "the entries' filter ignores accents, and whether a quote is curly" with scenarios {
  with_sample(() => {
    replace_in("round/clues.txt", "Bar bill", "Café bill, it’s “due”")
    app = open()
    for (queries, row) in [
      (`cafe CAFÉ it's it’s "due"`, "11A TAB Café bill, it’s “due”"),
      ("surgeon’s", "12A OPERATE Do a surgeon's job"),
      ("sóccer", "17A NIL Scoreless, in soccer"),
    ] {
      for query in queries.words() {
        expect press(app, "/{query}\r")[3].contains(" 1 of 22 entries")
        expect selection(app).starts_with(row)
        _ = press(app, escape)
      }
    }

    quit(app)
  })
}

test "so does the contestants' filter, but the results and the word list don't" with scenarios {
  with_sample(() => {
    write_grid("grids/José O’Neil", solution)
    replace_in("words.txt", "gel\n", "gél\n")
    expect results("round words.txt").has("José O’Neil,0,0,0,yes")

    app = open()
    expect press(app, "").has("19A GEM It may be set 7 6 1 ·")
    shown = press(app, "c/{each("jose", "JOSÉ", "o'neil")}\r")
    expect shown[3].ends_with(" 1 of 13") and shown[5] == "José O’Neil · · · yes"
    quit(app)
  })
}
