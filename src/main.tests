// These tests run the real main on a fake terminal. Time is simulated, so waiting takes no time.
import sockets { FakeSignals }
import system { FakeEnv, FakeLog, FakeStdin, FakeStdout }
import unix { FakeTerminal }
import extra/tui
import ./fixture
import ./frames { text_in_style }

with Env = FakeEnv { vars: Map(), arguments: ["final", "words.txt"] },
  Fs, Disk, FileInfo, FileControl = fixture.disk_with_round(),
  Log = FakeLog.new(),
  Signals = FakeSignals.new(),
  Stdin = FakeStdin { input: [], stays_open: true },
  Stdout, Console = FakeStdout.new(),
  Terminal = FakeTerminal.new()

// Returns what was drawn last, before the program gave the screen back.
fn last_frame() -> tui.Frame {
  var screen = tui.Pane.new(80, 24, 0)
  _ = screen.push(Stdout.out.cut_bytes("\x1b[?1049l").0)
  screen.frame(0)
}

test "q quits, and the terminal is put back" {
  // If the q were lost, the program would rightly keep running.
  run_as_written()
  Stdin.after(2s, "q")
  expect main() == 0 and Terminal.mode is :normal
  expect Stdout.out.contains("Perfect score")
}

test "Ctrl-C isn't a success" {
  run_as_written()
  Stdin.after(1s, "\x03")
  expect main() == 130
}

test "the terminal is put back after SIGTERM" {
  run_as_written()  // If the signal were lost, the program would rightly keep running.
  Signals.after(1s, :term)
  _ = main()
  expect Terminal.mode is :normal and Signals.exit_signal == :term
}

test "it says so if there's no terminal" {
  Terminal.attached = false
  expect main() == 1 and Log.lines.any(line => line.contains("can't use the terminal"))
}

test "a round with bad grids isn't shown" {
  run_as_written()
  Fs.files["final/grids/Abe.txt"] = []
  Fs.files["final/grids/Zoe.csv"] = []
  expect main() == 1 and Stdout.out.is_empty()
  expect Log.lines == [
    "wrong_squares: final/grids/Abe.txt: it has no squares",
    "wrong_squares: final/grids/Zoe.csv: a grid's name has to end in .txt",
  ]
}

test "results that can't be printed aren't a success" {
  Env.arguments = ["final", "words.txt", "--results"]
  Stdout.write_unbuffered.answer_next(:failed(:full))
  expect main() == 1 and Log.lines.any(line => line.contains("can't print the results"))
}

test "a round and a word list both have to be named" {
  Env.arguments = ["final"]
  expect main() == 2
}

test "a key that quickly follows Escape isn't lost" {
  run_as_written()
  Stdin.after(1s, "\r")
  Stdin.after(2s, "\x1bq")
  Stdin.after(3s, "\x03")
  expect main() == 0
}

test "only the wrong letter is underlined in the first crossing word" {
  run_as_written()
  Stdin.after(1s, "\r\r")
  Stdin.after(2s, "q")
  expect main() == 0
  expect text_in_style(last_frame(), style => style.underline) == "P P X"  // PEN and PEX
}
