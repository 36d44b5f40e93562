import server/scenarios { CommandResult, run_command }
import ./keyboard { end, enter, left }
import ./sample {
  key_names, open, operands, press, quit, refusal, results, results_with_gel, rule, solution,
  with_sample, write_grid,
}

test "the results are printed with no terminal" with scenarios {
  with_sample(() => {
    rule("a")
    expect run_command(each("{operands} --results", "--results {operands}"))
      == CommandResult { stdout: results_with_gel }
  })
}

test "the results need the rulings file if one is named, and else are as written" with scenarios {
  with_sample(() => {
    expect run_command("{operands} --results") == refusal("rulings.txt: no such file or folder")
    expect results("round words.txt").has("Ben Ortiz,1,0,0,no")
  })
}

test "a name is printed exactly, in quotes if it needs them" with scenarios {
  with_sample(() => {
    for name in ["129 Orr, Max", "13 \"Ned\"", "-Al"] { write_grid("grids/{name}", solution) }
    expect results("round words.txt")[1..4]
      == ["-Al,0,0,0,yes", `"13 ""Ned""",0,0,0,yes`, `"129 Orr, Max",0,0,0,yes`]
  })
}

test "a grid is perfect by a larger alternative, though one of its answers is rejected"
    with scenarios {
  with_sample(() => {
    rule("r{end}a")
    printed = results()
    expect printed.has("Farid Aziz,0,0,2,yes") and printed.has("Ben Ortiz,1,0,0,no")
    expect printed.count(line => line.ends_with("yes")) == 4
  })
}

test "the README's walk through the sample runs as it's shown" with scenarios {
  with_sample(() => {
    app = open()
    expect press(app, enter.repeat(3))[0] == "round › 19-Across › GEL › Ben Ortiz"
    expect press(app, "{left}a").has("{key_names} Ruling: accepted")
    quit(app)
    expect run_command("{operands} --results") == CommandResult { stdout: results_with_gel }
  })
}
