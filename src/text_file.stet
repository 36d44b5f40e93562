// What all of the program's files have in common: they're UTF-8, and a problem names its file.
import ./problem { Problem }

// Some editors put this at the start of a file.
const byte_order_mark = "\u{feff}"

pub fn parse<T: Owned>(path: Path, contents: [u8], parse_text: fn(Str) -> T fails Problem) -> T {
  text = contents.utf8() else fail problem_with(path, "it isn't UTF-8 text")
  parse_text(text.trim_prefix(byte_order_mark)) catch problem {
    fail problem_with(path, problem.message)
  }
}

pub fn problem_with(path: Path, message: Str) -> Problem {
  Problem { message: "{path.display()}: {message}" }
}
