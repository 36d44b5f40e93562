// These tests run the real main on the sample round, on a simulated machine.
import extra/tui
import server/scenarios { CommandResult, HostProcess, read_file, run_command, wait, write_file }
import ./fixture { grid_of }
import ./main
import ./puzzle { Puzzle }
import ./rulings { Rulings }
import ./rulings_text
import ./alternative

const sample_files = embed "../sample/"
const operands = "round words.txt rulings.txt"
const solution = "TAP#SOY ERA#HUE LETTERS ##TAB## OPERATE AIR#NIL TEN#GEM"

fn with_sample(scene: fn()) {
  scenarios.run(main.main, autostart: false, files: sample_files, scene)
}

fn write_grid(path: Str, rows: Str) { write_file("round/{path}.txt", rows.replace(" ", "\n")) }

fn results(arguments: Str = operands) -> List<Text> {
  printed = run_command("{arguments} --results")
  expect printed.exit_code == 0 and printed.stderr == ""
  printed.stdout.lines().map(line => "{line}")
}

fn refusal(message: Str) -> CommandResult {
  CommandResult { exit_code: 1, stderr: "wrong_squares: {message}\n" }
}

fn open(arguments: Str = operands) -> HostProcess {
  app = scenarios.start_command(arguments, has_terminal: true)
  wait(1s)
  app
}

fn frame_of(app: HostProcess) -> tui.Frame {
  var pane = tui.Pane.new(80, 24, 0)
  _ = pane.push(app.terminal_output().bytes)
  pane.frame(0)
}

// Types the keys, and returns the screen's lines.
fn press(app: HostProcess, keys: Str) -> List<Text> {
  app.type_text(keys)
  wait(1s)
  fixture.lines_of(frame_of(app))
}

fn quit(app: HostProcess) {
  app.type_text("q")
  expect app.wait_for_exit(1s) == 0
}

fn accept_gel() {
  sample = Puzzle.new(grid_of(solution))
  var made = Rulings.new()
  made.set(alternative.all_in(sample, grid_of(solution.replace("GEM", "GEL")))[0], :accepted)
  write_file("rulings.txt", rulings_text.format(sample, made))
}

const results_with_gel = """
  Contestant,Wrong,Blank,Forgiven,Perfect
  Ada Okafor,0,0,0,yes
  Ben Ortiz,0,0,1,yes
  Carmen Liu,0,0,1,yes
  Dev Patel,0,0,0,yes
  Edith Marsh,1,0,1,no
  Farid Aziz,1,0,1,no
  Greta Lund,1,0,0,no
  Hugo Brandt,2,0,0,no
  Ines Duarte,0,0,1,yes
  Jon Achebe,0,4,1,no
  Kim Sato,0,0,0,yes
  Lou Whitby,1,5,0,no

  """

test "the results are printed with no terminal" with scenarios {
  with_sample(() => {
    accept_gel()
    expect run_command(each("{operands} --results", "--results {operands}"))
      == CommandResult { stdout: results_with_gel }
  })
}

test "the results need the rulings file if one is named, and else are as written" with scenarios {
  with_sample(() => {
    expect run_command("{operands} --results") == refusal("rulings.txt: no such file or folder")
    expect results("round words.txt").has("Ben Ortiz,1,0,0,no")
  })
}

test "a name is printed exactly, in quotes if it needs them" with scenarios {
  with_sample(() => {
    for name in ["129 Orr, Max", "13 \"Ned\"", "-Al"] { write_grid("grids/{name}", solution) }
    expect results("round words.txt")[1..4]
      == ["-Al,0,0,0,yes", `"13 ""Ned""",0,0,0,yes`, `"129 Orr, Max",0,0,0,yes`]
  })
}

test "another solution's rulings file is refused and left alone, and so is a word list"
    with scenarios {
  with_sample(() => {
    accept_gel()
    (saved, words) = (read_file("rulings.txt"), read_file("words.txt"))
    write_grid("solution", solution.replace("TEN", "TEA"))

    flag = each("", "--results")
    expect run_command("{operands} {flag}")
      == refusal("rulings.txt: its rulings were made for another solution")
    expect run_command("round words.txt words.txt {flag}")
      == refusal("words.txt: it isn't a rulings file")
    expect read_file("rulings.txt") == saved and read_file("words.txt") == words
  })
}

test "the sample has five alternatives, and browsing them makes no file" with scenarios {
  with_sample(() => {
    app = open()
    expect press(app, "h")[1..8] == [
      "Hearings: 5 alternatives",
      "Words Listed Grids Ruling",
      "19A GEL, 15D ELL yes 6 undecided",
      "1A GAP, 1D GEL yes 1 undecided",
      "1A RAP, 1D REL no 2 undecided",
      "11A TAP, 4D SHEPANG no 2 undecided",
      "17A NIX, 19A GEL, 15D EXL no 1 undecided",
    ]
    quit(app)
    expect read_file("rulings.txt") is none
    expect run_command("{operands} --results").exit_code == 1
  })
}
