// Types into the built program, PROGRAM, on a terminal of its own, and checks what it draws.
import io
import ./browser { Browser }

fn main() {
  io.make_folders("round/grids")
  io.save("round/solution.txt", "CAT\n##E\n##N\n")
  io.save("round/clues.txt", "Across\n1. Pet\nDown\n2. Perfect score\n")
  io.save("round/grids/Ann.txt", "CAP\n##E\n##N\n")
  io.save("round/grids/Bob.txt", "C.T\n##E\n##N\n")
  io.save("words.txt", "cap\npen\n")

  var running = Browser.start()
  running.wait_for("2 grids, 0 perfect. In all: 1 wrong square, 1 blank square.")
  running.press("\r", "defensible in 1 of 1")
  running.press("\r", "defensible: 1A CAP, 2D PEN")
  running.press("\r", "C A P")
  running.press("\x7f\x7f\x7fh", "undecided")
  running.press("a", "accepted")
  running.quit()

  var restarted = Browser.start()
  restarted.wait_for("2 grids")
  restarted.press("c", "In all: 0 wrong, 1 blank, 1 forgiven, 1 perfect.")
  restarted.quit()
}
