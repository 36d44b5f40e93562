// Browses a round that's larger than a real tournament's: 2,000 grids of 21 by 21, and a list of
// 500,000 words. A quarter of the grids are perfect, a quarter are noise and a quarter are empty.
// The rest are a wholly different fill of listed words, which is the slowest kind to judge.
// It rejects an answer, accepts that fill and some of the noise, and lists the contestants. Then it
// checks that the same list is refused as CSV.
import exec
import io
import random
import settings
import ./browser { Browser }

const side = 21
const grid_count = 2000
const word_count = 500_000

// The white squares are all connected.
fn is_black(row: Int, column: Int) -> Bool { (row + 2 * column) % 6 == 5 and row != 10 }

fn grid_text(letter: fn() -> u8) -> Text {
  var text = ""
  for row in 0..side {
    for column in 0..side {
      text.push(if is_black(row, column) { '#' } else { letter() })
    }

    text.push('\n')
  }

  text
}

fn clues_text() -> Text {
  var across = "Across\n", down = "Down\n", number = 0
  for row in 0..side {
    for column in 0..side {
      if not is_white(row, column) { continue }
      starts_across = not is_white(row, column - 1) and is_white(row, column + 1)
      starts_down = not is_white(row - 1, column) and is_white(row + 1, column)
      if starts_across or starts_down { number += 1 }
      if starts_across { across.add("{number}. Clue {number} across\n") }
      if starts_down { down.add("{number}. Clue {number} down\n") }
    }
  }

  across + down
}

fn is_white(row: Int, column: Int) -> Bool {
  0 <= row < side and 0 <= column < side and not is_black(row, column)
}

fn check_refusal(csv: Str) {
  io.save("words.csv", csv)
  program = settings.program("PROGRAM") else panic("PROGRAM isn't set")
  run = exec.run("{program} round words.csv", timeout: 60s)
  errors = run.error.utf8_lossy()
  expected = `500,000 of 500,020 lines are doubtful. The first is line 21, "word0,50".`
  if run.status is not :exited(1) or not errors.contains(expected) {
    panic("it didn't refuse the list, but said {errors}")
  }
}

fn check_rulings(edit running: Browser, white: Int) {
  (quarter, noise_count) = (grid_count / 4, 20)
  accepted = quarter + noise_count
  running.press("\x7fr", "Ruling: rejected")
  running.press("\x7f\x7fh", "Hearings: {quarter + 2} alternatives")
  running.press("\x7f\ru", "Ruling: undecided")
  running.press("\x7fh", "Hearings: {quarter + 1} alternatives")
  running.press("a\r", "{quarter} of {quarter}")
  running.press(
    "\x7f{"\x1b[Ba".repeat(noise_count)}\x7fc",
    "{(accepted * white).with_commas()} forgiven, {(quarter + accepted).with_commas()} perfect.",
  )
  running.press("/1997\r\r", "{white} squares forgiven")
  running.quit()
}

fn main() {
  var rng = random.new(1)
  io.make_folders("round/grids")
  solution = grid_text(() => 'A')
  io.save("round/solution.txt", solution)
  io.save("round/clues.txt", clues_text())
  for index in 0..grid_count {
    text = match index % 4 {
      0 => solution
      1 => grid_text(() => 'B')
      2 => grid_text(() => u8(Int('C') + rng.below(24)))
      else => grid_text(() => '.')
    }

    io.save("round/grids/{index}.txt", text, durable: false)
  }

  var words = ""
  for size in 2..=side { words.add("{"b".repeat(size)}\n") }
  for index in 0..word_count { words.add("word{index};50\n") }
  io.save("words.txt", words)

  quarter = grid_count / 4
  white = solution.count("A")
  started = Clock.monotonic()
  var running = Browser.start()
  running.wait_for(
    "{quarter} perfect. In all: {(2 * quarter * white).with_commas()} wrong squares, {(quarter * white).with_commas()} blank squares."
  )
  loaded = Clock.monotonic()
  running.press("\r", "defensible in {quarter} of {quarter}")
  running.press("\r", "What it did to the crossing words")
  running.press("\r", "{white} wrong squares, 0 blank squares. Grid 1 of {quarter}.")
  running.wait_for("│  15A BB")
  running.press("n".repeat(20), "Grid 21 of {quarter}")
  browsed = Clock.monotonic()
  check_rulings(edit running, white)
  Console.print(
    "loaded in {loaded - started}, browsed in {browsed - loaded}, and ruled in {Clock.monotonic() - browsed}"
  )
  check_refusal(words.replace(";", ","))
}
