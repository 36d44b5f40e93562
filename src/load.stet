// Reads a round and its rulings from their files.
import io
import ./clues
import ./contestant { Contestant, is_marked }
import ./grid { Grid }
import ./name_order
import ./problem { Problem }
import ./puzzle { Puzzle }
import ./round { Round }
import ./rulings { Rulings }
import ./rulings_text
import ./shared_file
import ./word_list { WordList }

// Each line names a file, and says what's wrong with it.
pub data Refusal { lines: List<Text> } where not lines.is_empty()

pub const byte_order_mark = "\u{feff}"

pub fn read_round(folder: Path, word_file: Path) -> Round {
  claim if succeeds {
    any read_contestants(_, _) returned loaded { result.contestants == loaded }
  }

  puzzle = parse_file("{folder}/solution.txt", text => Puzzle.new(Grid.parse(text)))
  entry_clues = parse_file("{folder}/clues.txt", text => clues.parse(text, puzzle.entries))
  contestants = read_contestants("{folder}/grids", puzzle.solution)
  Round.new(puzzle, entry_clues, contestants, read_words(word_file))
}

fn read_words(path: Path) -> WordList {
  contents = read_file(path)

  // A rulings file would pass for a list, and the results would then have no rulings.
  if word_list.first_line(contents.utf8_lossy()) == rulings_text.heading {
    fail refusal_of(path, "it's a rulings file, and the word list comes first")
  }

  list = parse_contents(path, contents, text => WordList.parse(text))

  // With an empty list, it would seem that no answer deserves a hearing.
  if list.spellings.is_empty() { fail refusal_of(path, "it has no words") }
  list
}

pub fn read_rulings(path: Path, puzzle: Puzzle) -> Rulings {
  found = shared_file.read(path) catch e { fail Refusal { lines: [e.unquoted()] } }
  contents = found else fail Refusal { lines: [io.error(path, :missing).unquoted()] }
  parse_contents(path, contents, text => rulings_text.parse(text, puzzle))
}

// The file is created by the first ruling, so until then it's missing.
pub fn read_rulings_if_any(path: Path, puzzle: Puzzle) -> Rulings {
  exists = io.exists(path) catch e { fail Refusal { lines: [e.unquoted()] } }
  if exists { read_rulings(path, puzzle) } else { Rulings.new() }
}

// Reports every bad grid, and not just the first, so that they can all be mended at once.
fn read_contestants(folder: Path, solution: Grid) -> List<Contestant> {
  claim if succeeds {
    every contestant in result { is_marked(contestant, solution) }
  }

  // **No grid is left out:** there's a contestant for each of the folder's names that isn't hidden.
  claim if succeeds {
    any io.list_names(listed) returned names {
      listed == folder
        and result.map(each => "{each.name}.txt")
          == name_order.sorted(names).filter(name => not name.starts_with("."))
    }
  }

  listed_names = io.list_names(folder) catch e { fail Refusal { lines: [e.unquoted()] } }
  file_names = name_order.sorted(listed_names)
  var contestants = List<Contestant>(), lines = List<Text>()
  for index, file_name in file_names {
    invariant if lines.is_empty() {
      contestants.map(each => "{each.name}.txt")
        == file_names[..index].filter(name => not name.starts_with("."))
    }

    if file_name.starts_with(".") { continue }
    contestant = read_contestant(folder, file_name, solution) catch refusal {
      lines += refusal.lines
      continue
    }

    contestants.push(contestant)
  }

  if not lines.is_empty() { fail Refusal { lines } }
  if contestants.is_empty() { fail refusal_of(folder, "it has no grids") }
  contestants
}

fn read_contestant(folder: Path, file_name: Str, solution: Grid) -> Contestant {
  claim if succeeds {
    is_marked(result, solution) and "{result.name}.txt" == file_name
  }

  path: Path = "{folder}/{file_name}"

  // Skipping such a file could lose a contestant, and reading it could count a backup as another.
  name =
    file_name.strip_suffix(".txt") else fail refusal_of(path, "a grid's name has to end in .txt")
  parse_file(path, text => Contestant.new(name, Grid.parse(text), solution))
}

fn parse_file<T: Owned>(path: Path, parse: fn(Str) -> T fails Problem) -> T {
  parse_contents(path, read_file(path), parse)
}

fn read_file(path: Path) -> List<u8> {
  io.read(path) catch e { fail Refusal { lines: [e.unquoted()] } }
}

fn parse_contents<T: Owned>(path: Path, contents: [u8], parse: fn(Str) -> T fails Problem) -> T {
  text = contents.utf8() else fail refusal_of(path, "it isn't UTF-8 text")
  parse(text.trim_prefix(byte_order_mark)) catch problem { fail refusal_of(path, problem.message) }
}

fn refusal_of(path: Path, message: Str) -> Refusal {
  Refusal { lines: ["{path.display()}: {message}"] }
}
