// Judges who share a rulings file, each with a copy of the whole program.
import server/scenarios { HostProcess, read_file, run_command, wait, write_file }
import ./keyboard { down, end, home, to_entry }
import ./rulings { Ruling }
import ./sample {
  decided, has_message, hearing_rows, open, operands, press, quit, refusal, results,
  results_with_gel, rule, saved_rulings, selection, text_of, with_sample,
}

// Has the judge press a key whose save will fail three seconds after it has replaced the file, and
// calls `meanwhile` on a sound disk. That may take up to two seconds.
fn during_failing_save(app: HostProcess, key: Str, meanwhile: fn()) {
  before = read_file("rulings.txt")
  scenarios.set_disk_fault(:slow(3s))
  app.type_text(key)
  wait(3.5s)
  expect read_file("rulings.txt") != before

  scenarios.set_disk_fault(:ok)
  meanwhile()
  scenarios.main_host().edit_disk(disk => { disk.failing_syncs = 1 })
  wait(5s)
  expect press(app, "").join(" ").contains("can't be saved")
}

// Returns the ruling on GEL that a judge on the hearings page sees.
fn ruling_on_gel(app: HostProcess) -> Text { press(app, "")[3].cut_last(' ').1 else "" }

test "judges who share a rulings file keep each other's rulings" with scenarios {
  with_sample(() => {
    (first, second) = (open(), open())
    first.type_text("ha")
    second.type_text("h{down}a")
    wait(1s)
    expect results().has("Edith Marsh,0,0,2,yes")
    for app in [first, second] { quit(app) }
  })
}

test "judges who rule on different pages at once keep each other's rulings" with scenarios {
  with_sample(() => {
    apps = [open(), open(), open()]
    apps[0].type_text("{to_entry("19A")}a")
    apps[1].type_text("{to_entry("1A")}\ra")
    apps[2].type_text("h{down}a")
    wait(1s)
    expect results().has("Edith Marsh,0,0,2,yes") and results().has("Greta Lund,0,0,1,yes")
    for app in apps { quit(app) }
  })
}

test "u undoes a ruling that this judge hasn't seen" with scenarios {
  with_sample(() => {
    (first, second) = (open(), open())
    _ = press(first, "ha{down}a")
    expect not has_message(press(second, "{to_entry("19A")}u"))
    expect decided(hearing_rows(second)) == ["1A GAP, 1D GEL yes 1 accepted"]
    expect results().has("Ben Ortiz,1,0,0,no") and results().has("Edith Marsh,1,0,1,no")

    saved = read_file("rulings.txt")
    _ = press(second, "u")
    expect read_file("rulings.txt") == saved
    for app in [first, second] { quit(app) }
  })
}

test "one judge's failed save doesn't erase the same ruling by another" with scenarios {
  with_sample(() => {
    has_earlier_ruling = each(false, true)
    if has_earlier_ruling { rule("{down}{down}r") }
    (first, second) = (open(), open())
    for app in [first, second] { _ = press(app, "\r") }
    during_failing_save(first, "a", () => { _ = press(second, "a") })

    expect selection(second) == "GEL 6 1 · defensible in 5 of 6 accepted"
    expect run_command("{operands} --results").stdout == results_with_gel
    expect read_file("rulings.txt")?.contains("rejected 1A RAP") == has_earlier_ruling
    for app in [first, second] { quit(app) }
  })
}

test "whatever another judge does during a save that fails, it's as if it was never tried"
    with scenarios {
  run_as_written()  // The test above covers the same code with damaged inputs.
  with_sample(() => {
    (earlier, tried) = (each(Ruling.all), each(Ruling.all))
    if tried == earlier { return }

    rule("{earlier.name[..1]}{end}r")
    first = open()
    _ = press(first, "h")

    // The second judge starts before the save or during it, and may press no key.
    (was_open, asked) = (each(true, false), each<Ruling?>(none, :accepted, :rejected, :undecided))
    var second = if was_open { open() } else { none }
    during_failing_save(first, tried.name[..1], () => {
      app = second else open()
      _ = press(app, "h{asked?.name.first_bytes(1) else ""}")
      second = app
    })

    expected = asked else earlier
    expect second is some(app) and ruling_on_gel(app) == expected.name
    expect results().has("Ben Ortiz,0,0,1,yes") == (expected is :accepted)
    expect read_file("rulings.txt")?.contains("rejected 19A GEL") == (expected is :rejected)
  })
}

test "nothing waits over five seconds for a save that has stalled" with scenarios {
  with_sample(() => {
    (first, second) = (open(), open())
    scenarios.set_disk_fault(:slow(20s))
    first.type_text("ha")
    wait(21s)
    scenarios.set_disk_fault(:ok)

    second.type_text("h{down}a")
    wait(4.5s)
    expect press(second, "").join(" ").contains("so it wasn't made. rulings.txt: it's busy.")
    expect run_command("{operands} --results") == refusal("rulings.txt: it's busy")

    wait(20s)
    _ = press(second, "a")
    expect results().has("Edith Marsh,0,0,2,yes")
    for app in [first, second] { quit(app) }
  })
}

test "a judge is told when an older copy of the file has dropped rulings" with scenarios {
  with_sample(() => {
    app = open()
    _ = press(app, "ha")
    older = text_of("rulings.txt")
    _ = press(app, "{down}a{down}{down}r")
    write_file("rulings.txt", older)

    app.resize(60, 16)
    (keys, selected) = each<(Text, Str)>(
      ("{home}{down}{down}", "1A RAP"),
      (to_entry("1A"), "RAP"),
      ("{to_entry("1A")}\r", "Greta Lund"),
    )
    expect press(app, "{keys}r")
      .join(" ")
      .contains("2 rulings have changed in the file. 1A GAP, 1D GEL was accepted.")
    expect selection(app).starts_with(selected)

    app.resize(80, 24)
    expect decided(hearing_rows(app))
      == ["19A GEL, 15D ELL yes 6 accepted", "1A RAP, 1D REL no 2 rejected"]
    expect saved_rulings() == ["accepted 19A GEL, 15D ELL", "rejected 1A RAP, 1D REL"]
    expect not has_message(press(app, "{down}a"))
    quit(app)
  })
}

test "a judge is told of no ruling but those that they had, and didn't ask to change"
    with scenarios {
  with_sample(() => {
    (first, second) = (open(), open())
    _ = press(first, "ha")
    expect not has_message(press(second, "h{down}a"))
    scenarios.remove_file("rulings.txt")
    expect not has_message(press(first, "{down}{down}r"))
    expect press(second, "{down}{down}r")
      .has("1 ruling has changed in the file. 1A GAP, 1D GEL was accepted.")

    // The message lasts until the next ruling, if the judge stays on that row.
    expect has_message(press(second, "\t\t")) and not has_message(press(second, "r"))

    expect not has_message(press(first, "{home}r"))
    expect press(second, home).has("19A GEL, 15D ELL yes 6 accepted")
    expect not has_message(press(second, "a"))
    expect saved_rulings()
      == ["accepted 19A GEL, 15D ELL", "rejected 11A TAP, 4D SHEPANG", "rejected 1A RAP, 1D REL"]
    for app in [first, second] { quit(app) }
  })
}
