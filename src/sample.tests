// Runs the real main on the sample round, on a simulated machine, for the tests.
import extra/tui
import server/scenarios { CommandResult, HostProcess, read_file, run_command, wait, write_file }
import ./frames { lines_of, selected_row }
import ./keyboard { left, to_first_page }
import ./main

const sample_files = embed "../sample/"
pub const operands = "round words.txt rulings.txt"
pub const key_names = "a accept r reject u undo"
pub const solution = "TAP#SOY ERA#HUE LETTERS ##TAB## OPERATE AIR#NIL TEN#GEM"

// What --results prints once GEL is accepted.
pub const results_with_gel = """
  Contestant,Wrong,Blank,Forgiven,Perfect
  Ada Okafor,0,0,0,yes
  Ben Ortiz,0,0,1,yes
  Carmen Liu,0,0,1,yes
  Dev Patel,0,0,0,yes
  Edith Marsh,1,0,1,no
  Farid Aziz,1,0,1,no
  Greta Lund,1,0,0,no
  Hugo Brandt,2,0,0,no
  Ines Duarte,0,0,1,yes
  Jon Achebe,0,4,1,no
  Kim Sato,0,0,0,yes
  Lou Whitby,1,5,0,no

  """

pub fn with_sample(scene: fn()) {
  scenarios.run(main.main, autostart: false, files: sample_files, scene)
}

pub fn text_of(path: Str) -> Text { read_file(path) else panic("there's no {path}") }

pub fn replace_in(path: Str, was: Str, now: Str) {
  write_file(path, text_of(path).replace(was, now))
}

pub fn write_grid(path: Str, rows: Str) { write_file("round/{path}.txt", rows.replace(" ", "\n")) }

pub fn saved_rulings() -> List<Text> {
  text_of("rulings.txt")
    .lines()
    .map(line => "{line}")
    .filter(line => line.cut(' ').0 is "accepted" | "rejected")
    .sorted()
}

pub fn results(arguments: Str = operands) -> List<Text> {
  printed = run_command("{arguments} --results")
  expect printed.exit_code == 0 and printed.stderr == ""
  printed.stdout.lines().map(line => "{line}")
}

pub fn refusal(message: Str) -> CommandResult {
  CommandResult { exit_code: 1, stderr: "wrong_squares: {message}\n" }
}

pub fn open(arguments: Str = operands) -> HostProcess {
  app = scenarios.start_command(arguments, has_terminal: true)
  wait(1s)
  app
}

pub fn quit(app: HostProcess) {
  app.type_text("q")
  expect app.wait_for_exit(1s) == 0
}

pub fn frame_of(app: HostProcess) -> tui.Frame {
  var pane = tui.Pane.new(80, 24, 0)
  _ = pane.push(app.terminal_output().bytes)
  pane.frame(0)
}

// Types the keys, and returns the screen's lines.
pub fn press(app: HostProcess, keys: Str) -> List<Text> {
  app.type_text(keys)
  wait(1s)
  lines_of(frame_of(app))
}

pub fn selection(app: HostProcess) -> Text { selected_row(frame_of(app)) }

// Returns the letters of the drawn grid that are on this color. The table beside it is left out,
// since its selected row is reversed too.
pub fn letters_on(app: HostProcess, color: tui.Color) -> Text {
  runs = frame_of(app).runs().flat_map(row => {
    copy row[..row.find_where(run => run.text.contains("│")) else row.size]
  })

  marked = runs.filter(run => run.style.reverse and run.style.color == color)
  marked.map(run => run.text).join("").replace(" ", "")
}

pub fn has_message(lines: [Text]) -> Bool {
  ["can't be saved", "changed"].any(words => lines.join(" ").contains(words))
}

// Goes to the first page, and returns the totals that c shows.
pub fn totals(app: HostProcess) -> Text {
  line = press(app, "{to_first_page}c")[1]
  _ = press(app, left)
  line
}

// Goes to the hearings, and returns their rows.
pub fn hearing_rows(app: HostProcess) -> List<Text> {
  lines = press(app, "{to_first_page}h")
  copy lines[3..lines.size - 2]
}

pub fn decided(rows: [Text]) -> List<Text> { rows.filter(row => not row.ends_with("undecided")) }

// Runs the program to type these keys on the hearings page.
pub fn rule(keys: Str) {
  app = open()
  _ = press(app, "h{keys}")
  quit(app)
}
