// These tests run the real main on a fake terminal. Time is simulated, so waiting takes no time.
import sockets { FakeSignals }
import system { FakeEnv, FakeLog, FakeStdin, FakeStdout }
import unix { FakeTerminal }
import extra/tui
import ./fixture

with Env = FakeEnv { vars: Map(), arguments: ["final", "words.txt"] },
  Fs, Disk, FileInfo, FileControl = fixture.disk_with_round(),
  Log = FakeLog.new(),
  Signals = FakeSignals.new(),
  Stdin = FakeStdin { input: [], stays_open: true },
  Stdout, Console = FakeStdout.new(),
  Terminal = FakeTerminal.new()

test "q quits, and the terminal is put back" {
  // If the q were lost, the program would rightly keep running.
  run_as_written()
  Stdin.after(2s, "q")
  expect main() == 0 and Terminal.mode is :normal
  expect Stdout.out.contains("Perfect score")
}

test "Ctrl-C isn't a success" {
  run_as_written()
  Stdin.after(1s, "\x03")
  expect main() == 130
}

test "the terminal is put back after SIGTERM" {
  run_as_written()  // If the signal were lost, the program would rightly keep running.
  Signals.after(1s, :term)
  _ = main()
  expect Terminal.mode is :normal and Signals.exit_signal == :term
}

test "it says so if there's no terminal" {
  Terminal.attached = false
  expect main() == 1 and Log.lines.any(line => line.contains("can't use the terminal"))
}

test "a round with bad grids isn't shown" {
  run_as_written()
  Fs.files["final/grids/Abe.txt"] = []
  Fs.files["final/grids/Zoe.csv"] = []
  expect main() == 1 and Stdout.out.is_empty()
  expect Log.lines == [
    "wrong_squares: final/grids/Abe.txt: it has no squares",
    "wrong_squares: final/grids/Zoe.csv: a grid's name has to end in .txt",
  ]
}

test "results that can't be printed aren't a success" {
  Env.arguments = ["final", "words.txt", "--results"]
  Stdout.write_unbuffered.answer_next(:failed(:full))
  expect main() == 1 and Log.lines.any(line => line.contains("can't print the results"))
}

test "both operands are needed" {
  Env.arguments = ["final"]
  expect main() == 2
}

test "a key that quickly follows Escape isn't lost" {
  run_as_written()
  Stdin.after(1s, "\r")
  Stdin.after(2s, "\x1bq")
  Stdin.after(3s, "\x03")
  expect main() == 0
}

// Returns what was drawn last, before the program gave the screen back.
fn last_frame() -> tui.Frame {
  var screen = tui.Pane.new(80, 24, 0)
  _ = screen.push(Stdout.out.cut_bytes("\x1b[?1049l").0)
  screen.frame(0)
}

test "only the wrong letter is underlined in the first crossing word" {
  run_as_written()
  Stdin.after(1s, "\r\r")
  Stdin.after(2s, "q")
  expect main() == 0
  runs = last_frame().runs().flat_map(row => row).filter(run => run.style.underline)
  expect runs.map(run => run.text).join(" ") == "P P X"  // PEN and PEX
}

const sample_files = embed "../sample/"

// Returns the lines of the sample's word list, with `suffix` after each word.
fn sample_lines(suffix: Str) -> List<Text> {
  (_, list) =
    sample_files.first_where(((name, _)) => name == "words.txt") else panic("it's missing")
  list.utf8_lossy().lines().map(line => if line.starts_with("#") { line } else { line + suffix })
}

// Opens the sample round with this word list, presses d and quits. Returns the exit code.
fn browse_sample(list: Str) -> u8 {
  run_as_written()
  for (name, contents) in sample_files { Fs.files[name] = copy contents }
  Fs.files["words.txt"] = copy list.bytes
  Env.arguments = ["round", "words.txt"]
  Stdin.after(1s, "d")
  Stdin.after(2s, "q")
  main()
}

fn expect_refusal(list: Str, count: Str, number: Int, line: Str) {
  expect browse_sample(list) == 1 and Stdout.out.is_empty()
  expect Log.lines == [
    "wrong_squares: words.txt: it seems to be in another format, since {count} doubtful. The first "
      + "is line {number}, \"{line}\". Put a semicolon between each word and whatever follows it",
  ]
}

// Returns each entry that d shows, with its number of defensible grids.
fn defensible_entries(list: Str) -> List<Text> {
  expect browse_sample(list) == 0 and Log.lines.is_empty()
  screen = last_frame().text()
  expect screen.contains("(defensible only)")
  screen.lines()
    .map(line => line.replace("│", " ").words().map(word => "{word}"))
    .filter(
      cells => cells.size > 1
        and cells[0][0].is_digit()
        and cells[0][cells[0].size - 1] is 'A' | 'D'
    )
    .map(cells => "{cells[0]} {cells[cells.size - 1]}")
}

test "a word list in another format is refused" {
  suffix = each(",50", " 50", ":50", "/SM")
  expect_refusal(sample_lines(suffix).join("\n"), "30 of 30 lines are", 2, "air{suffix}")
}

test "CR LF ends one line, and an empty line has a number" {
  var lines = sample_lines(",50")
  lines.insert(1, "")
  expect_refusal(lines.join("\r\n") + "\r\n", "30 of 30 lines are", 3, "air,50")
}

test "a word list loads with or without scores" {
  list = sample_lines(each("", ";50", "\t50")).join("\n")
  expect defensible_entries(list) == ["19A 5", "15D 5", "1A 1", "1D 1"]
}

test "a word list loads if just half of its lines are doubtful" {
  expect defensible_entries("gel\nell\nApollo 13\nAC/DC\n") == ["19A 5", "15D 5"]
}

test "a word list is refused if more than half of its lines are doubtful" {
  expect_refusal("gel\nell\nApollo 13\nAC/DC\nYes, dear\n", "3 of 5 lines are", 3, "Apollo 13")
}

test "a phrase with a semicolon isn't doubtful" {
  expect defensible_entries("gel\nell\nApollo 13;\nAC/DC;50\nYes, dear;50\n") == ["19A 5", "15D 5"]
}

test "a comment isn't doubtful" {
  expect defensible_entries("# one, two\n# and/or\n# version 3\ngel\nell\n") == ["19A 5", "15D 5"]
}

test "comments, empty lines and a leading tab don't excuse a doubtful line" {
  expect_refusal("# one\n# two\n\n\tgel,50\n", "1 of 1 line is", 4, "gel,50")
}

test "digits that are part of a word aren't doubtful" {
  expect defensible_entries("123\nR2D2\nB12\n").is_empty()
  expect last_frame().text().contains("No entry matches.")
}
