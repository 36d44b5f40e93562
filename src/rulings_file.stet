// Saves a ruling. No other code changes a file.
import io
import ./alternative { Alternative }
import ./load { byte_order_mark }
import ./problem { Problem }
import ./puzzle { Puzzle }
import ./rulings { Ruling, Rulings }
import ./rulings_text
import ./shared_file { Change, LateFailure }

// Makes the ruling in the file, and returns all that the file then has. It starts from the file and
// not from `shown`, so as to keep the rulings of other judges who share it.
pub fn record(
  path: Path,
  puzzle: Puzzle,
  shown: Rulings,
  alternative: Alternative,
  ruling: Ruling,
) -> Rulings fails Problem {
  claim never uses files except [files.read, shared_file.update]
  claim before shared_file.update(changed, _) { changed == path }

  // **A ruling that's reported as made is saved.**
  claim if succeeds {
    shared_file.update returned _ and shared_file.update never failed
  }

  var saved = Rulings.new()
  shared_file.update(path, contents => {
    before: List<u8> = contents else rulings_text.format(puzzle, shown).bytes
    saved = parse(before, puzzle)
    if ruling is :undecided and saved.on(alternative) is :undecided { return none }

    saved.set(alternative, ruling)
    Change { before, after: rulings_text.format(puzzle, saved).into_bytes() }
  }) catch e {
    message = match e {
      Problem(problem) => "{path.display()}: {problem.message}"
      io.Error(error) | LateFailure { error, was_taken_back: true } => error.unquoted()
      LateFailure { error, .. } =>
        "{error.unquoted()}. The file may have it all the same, so try again"
    }

    fail Problem { message }
  }

  saved
}

fn parse(bytes: [u8], puzzle: Puzzle) -> Rulings {
  text = bytes.utf8() else fail Problem { message: "it isn't UTF-8 text" }
  rulings_text.parse(text.trim_prefix(byte_order_mark), puzzle)
}
