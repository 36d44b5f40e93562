// Saves a ruling. No other code changes a file.
import io
import ./alternative { Alternative }
import ./load { byte_order_mark }
import ./problem { Problem }
import ./puzzle { Puzzle }
import ./rulings { Ruling, Rulings }
import ./rulings_text

// How long to wait while another judge's program saves. The screen is frozen meanwhile.
const patience = 5s

// Makes the ruling in the file, and returns all that the file then has. It starts from the file and
// not from `shown`, so as to keep the rulings of other judges who share it.
pub fn record(
  path: Path,
  puzzle: Puzzle,
  shown: Rulings,
  alternative: Alternative,
  ruling: Ruling,
) -> Rulings fails Problem {
  claim never uses files except [files.read, io.update]
  claim before io.update(changed) { changed == path }

  // **A ruling that's reported as made is saved.**
  claim if succeeds { io.update returned _ and io.update never failed }

  var saved = Rulings.new(), change: Change? = none
  io.update(path, wait: patience, contents => {
    before: List<u8> = contents else rulings_text.format(puzzle, shown).bytes
    saved = parse(before, puzzle)
    saved.set(alternative, ruling)
    after = rulings_text.format(puzzle, saved).into_bytes()
    change = Change { before, after }
    after
  }) catch e {
    var message = match e {
      Problem(problem) => "{path.display()}: {problem.message}"
      io.Error(error) => error.unquoted()
    }

    if change is some(tried) and not take_back(path, tried) {
      message += ". The file may have it all the same, so try again"
    }

    fail Problem { message }
  }

  saved
}

data Change { before: List<u8>, after: List<u8> }

fn parse(bytes: [u8], puzzle: Puzzle) -> Rulings {
  text = bytes.utf8() else fail Problem { message: "it isn't UTF-8 text" }
  rulings_text.parse(text.trim_prefix(byte_order_mark), puzzle)
}

// A failing disk can report an error when the file has already been replaced. Returns whether the
// file is known to be without the change.
fn take_back(path: Path, change: Change) -> Bool {
  current = io.read(path) catch e { return e.reason is :missing }
  if current == change.before { return true }

  io.update(path, wait: patience, contents => {
    if contents != change.after { fail io.error(path, :changed) }
    change.before
  }) catch _ {
    return false
  }

  true
}
