// A Session runs the view with no terminal.
import extra/tui { Frame }
import ./fixture { small_round }

const down = "\x1b[B"

fn render(round: Round, edit session: ui.Session, edit state: App) -> Frame {
  session.render((edit provider) => with ui.View = edit provider {
    show("final", round, edit state)
  })
}

// Draws the screen after each group of keys, and returns the last.
fn frame_after(round: Round, size: (Int, Int), groups: [Str]) -> Frame {
  var state = App {}, session = ui.Session.new(size)
  for keys in groups {
    _ = render(round, edit session, edit state)
    session.send_keys(keys)
  }

  render(round, edit session, edit state)
}

// Returns the lines that have text, with single spaces and no borders.
fn lines_of(frame: Frame) -> List<Text> {
  frame.text()
    .lines()
    .map(line => line.chars.map(char => if char is '─'..='╿' { " " } else { "{char}" }).join(""))
    .map(line => line.words().list().join(" "))
    .filter(line => not line.is_empty())
}

fn screen_after(groups: [Str]) -> List<Text> {
  lines_of(frame_after(small_round(), (80, 24), groups))
}

test "the first page lists the most missed entries first" {
  expect screen_after([]) == [
    "final",
    "7 grids, 2 perfect. In all: 6 wrong squares, 4 blank squares.",
    "Grids that missed each entry",
    "Entry Solution Clue Missed Wrong Blank Defensible",
    "1A CAT Tom, for one 4 4 · 2",
    "3D TEN Perfect score 4 4 1 2",
    "5A BEN Big London bell 2 2 1 ·",
    "2D ARE Land unit 2 1 1 ·",
    "4A ARE Exist 1 · 1 ·",
    "1D CAB Taxi 1 · 1 ·",
    "1-Across: Tom, for one",
    "Commonest wrong answer: CAP, in 3 grids",
    "q quit",
  ]
}

test "blanks alone aren't previewed as a wrong answer" {
  lines = screen_after([down.repeat(4)])
  expect lines.has("4-Across: Exist") and lines.has("Nobody wrote a wrong letter here.")
}
