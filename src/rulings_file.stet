// Reads the rulings file, and saves a ruling in it. Nothing else leads to a file being changed.
import io
import ./alternative { Alternative }
import ./problem { Problem }
import ./puzzle { Puzzle }
import ./rulings { Ruling, Rulings }
import ./rulings_text
import ./shared_file { Change, LateFailure }
import ./text_file

pub fn read(path: Path, puzzle: Puzzle) -> Rulings {
  contents = shared_file.read(path) else fail io.error(path, :missing)
  parse(path, contents, puzzle)
}

// The file is created by the first ruling, so until then there are no rulings.
pub fn read_if_any(path: Path, puzzle: Puzzle) -> Rulings {
  // This asks whether the name is taken, which reading can't tell. A link to a file that's out of
  // reach, as on a disk that isn't mounted, reads as missing, but mustn't pass for a new file.
  if io.exists(path) { read(path, puzzle) } else { Rulings.new() }
}

// Makes the ruling in the file, and returns all that the file then has. It starts from the file and
// not from `shown`, so as to keep the rulings of other judges who share it.
pub fn record(
  path: Path,
  puzzle: Puzzle,
  shown: Rulings,
  alternative: Alternative,
  ruling: Ruling,
) -> Rulings fails Problem {
  claim never uses files except [files.read, shared_file.update]
  claim before shared_file.update(changed, _) { changed == path }

  // **A ruling that's reported as made is saved.**
  claim if succeeds {
    shared_file.update returned _ and shared_file.update never failed
  }

  var saved = Rulings.new()
  shared_file.update(path, contents => {
    before: List<u8> = contents else rulings_text.format(puzzle, shown).bytes
    saved = parse(path, before, puzzle)
    if ruling is :undecided and saved.on(alternative) is :undecided { return none }

    saved.set(alternative, ruling)
    Change { before, after: rulings_text.format(puzzle, saved).into_bytes() }
  }) catch e {
    message = match e {
      Problem(problem) => problem.message
      io.Error(error) | LateFailure { error, was_taken_back: true } => error.unquoted()
      LateFailure { error, .. } =>
        "{error.unquoted()}. The file may have it all the same, so try again"
    }

    fail Problem { message }
  }

  saved
}

fn parse(path: Path, contents: [u8], puzzle: Puzzle) -> Rulings {
  text_file.parse(path, contents, text => rulings_text.parse(text, puzzle))
}
