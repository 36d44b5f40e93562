// Runs the built program, PROGRAM, on a terminal emulator, for the scripts to type into.
import exec
import settings
import tasks
import extra/tui

const patience = 60s

pub type Browser { child: exec.Child, screen: tui.Pane }

// Starts it on the folder "round" and the list words.txt, with its rulings in rulings.txt.
pub fn Browser.start() -> Browser {
  program = settings.program("PROGRAM") else panic("PROGRAM isn't set")
  options = exec.Start {
    input: :terminal,
    output: :terminal,
    rows: 24,
    columns: 80,
    input_permit: exec.any_input(),
  }

  :started(child) =
    exec.start("{program} round words.txt rulings.txt", options) else panic("it didn't start")
  Browser { child, screen: tui.Pane.new(80, 24, 0) }
}

fn Browser.send(self, keys: Str) {
  terminal = Exec.stream(@child, :input) else panic("it has no terminal")
  terminal.add(keys.bytes)
}

// Returns none once the program has closed the terminal.
fn Browser.next_output(self) -> List<u8>? {
  terminal = Exec.stream(@child, :input) else panic("it has no terminal")
  tasks.limit_waits(patience, () => terminal.next())
}

pub fn Browser.wait_for(edit self, text: Str) {
  while not @screen.frame(0).text().contains(text) {
    output = @next_output() catch _ { none }
    _ = @screen.push(output else panic("it didn't show {text}, but {@screen.frame(0).text()}"))
  }
}

pub fn Browser.press(edit self, keys: Str, expected: Str) {
  @send(keys)
  @wait_for(expected)
}

pub fn Browser.quit(edit self) {
  @send("q")

  // Read to the end, since it can't end while the terminal's buffer is full.
  while @next_output() is not none {}
  if not exec.wait_for_end(@child) is :exited(0) { panic("it didn't end cleanly") }
}
