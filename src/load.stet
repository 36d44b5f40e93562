// Reads a round and its word list from their files.
import io
import ./clues
import ./contestant { Contestant, is_marked }
import ./grid { Grid }
import ./name_order
import ./problem { Problem }
import ./puzzle { Puzzle }
import ./round { Round }
import ./rulings_text
import ./text_file { problem_with }
import ./word_list { WordList }

// Each line names a file, and says what's wrong with it.
pub data Refusal { lines: List<Text> } where not lines.is_empty()

// Runs `read`, and turns whatever is wrong with its files into a refusal.
pub fn or_refuse<T: Owned>(read: fn() -> T fails Problem | io.Error | Refusal) -> T fails Refusal {
  read() catch e {
    lines: List<Text> = match e {
      Problem(problem) => [problem.message]
      io.Error(error) => [error.unquoted()]
      Refusal(refusal) => refusal.lines
    }

    fail Refusal { lines }
  }
}

pub fn read_round(folder: Path, word_file: Path) -> Round {
  claim if succeeds {
    any read_contestants(_, _) returned loaded { result.contestants == loaded }
  }

  or_refuse(() => {
    puzzle = parse_file("{folder}/solution.txt", text => Puzzle.new(Grid.parse(text)))
    entry_clues = parse_file("{folder}/clues.txt", text => clues.parse(text, puzzle.entries))
    contestants = read_contestants("{folder}/grids", puzzle.solution)
    Round.new(puzzle, entry_clues, contestants, read_words(word_file))
  })
}

fn read_words(path: Path) -> WordList {
  contents = io.read(path)

  // A rulings file would pass for a list, and the results would then have no rulings.
  if word_list.first_line(contents.utf8_lossy()) == rulings_text.heading {
    fail problem_with(path, "it's a rulings file, and the word list comes first")
  }

  list = text_file.parse(path, contents, text => WordList.parse(text))

  // With an empty list, it would seem that no answer deserves a hearing.
  if list.spellings.is_empty() { fail problem_with(path, "it has no words") }
  list
}

// Reports every bad grid, and not just the first, so that they can all be mended at once.
fn read_contestants(folder: Path, solution: Grid) -> List<Contestant> {
  claim if succeeds {
    every contestant in result { is_marked(contestant, solution) }
  }

  // **No grid is left out:** there's a contestant for each of the folder's names that isn't hidden.
  claim if succeeds {
    any io.list_names(listed) returned names {
      listed == folder
        and result.map(each => "{each.name}.txt")
          == name_order.sorted(names).filter(name => not name.starts_with("."))
    }
  }

  file_names = name_order.sorted(io.list_names(folder))
  var contestants = List<Contestant>(), lines = List<Text>()
  for index, file_name in file_names {
    invariant if lines.is_empty() {
      contestants.map(each => "{each.name}.txt")
        == file_names[..index].filter(name => not name.starts_with("."))
    }

    if file_name.starts_with(".") { continue }
    contestant = or_refuse(() => read_contestant(folder, file_name, solution)) catch refusal {
      lines += refusal.lines
      continue
    }

    contestants.push(contestant)
  }

  if not lines.is_empty() { fail Refusal { lines } }
  if contestants.is_empty() { fail problem_with(folder, "it has no grids") }
  contestants
}

fn read_contestant(folder: Path, file_name: Str, solution: Grid) -> Contestant {
  claim if succeeds {
    is_marked(result, solution) and "{result.name}.txt" == file_name
  }

  path: Path = "{folder}/{file_name}"

  // Skipping such a file could lose a contestant, and reading it could count a backup as another.
  name =
    file_name.strip_suffix(".txt") else fail problem_with(path, "a grid's name has to end in .txt")
  parse_file(path, text => Contestant.new(name, Grid.parse(text), solution))
}

fn parse_file<T: Owned>(path: Path, parse: fn(Str) -> T fails Problem) -> T {
  text_file.parse(path, io.read(path), parse)
}
