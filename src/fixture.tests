// Small rounds for the tests to share.
import system { FakeDisk }
import ./alternative { Alternative }
import ./clues
import ./contestant { Contestant }
import ./grid { Grid }
import ./model
import ./puzzle { EntryId, Puzzle }
import ./round { Round }
import ./word_list { WordList }

pub const solution_text = "CAT\nARE\nBEN"
pub const words_text = "cat\nare\nben\ncab\nten\ncap\npen\ncot"
pub const clues_text = """
  Across
  1. Tom, for one
  4. Exist
  5. Big London bell
  Down
  1. Taxi
  2. Land unit
  3. Perfect score
  """

pub const grid_texts: List<(Str, Str)> = [
  ("Abe", "CAP ARE BEX"),  // CAP, but the crossing word is PEX.
  ("Bea", "CAP ARE BEN"),  // CAP and PEN, which is defensible.
  ("Cyd", "CAP ARE BEN"),
  ("Dov", "COT ARE BEN"),  // ORE isn't in the list.
  ("Eli", "CAT ARE BEN"),
  ("Fay", "CAT ARE BEN"),
  ("Gus", "CAT A.. ..X"),
]

// Spaces part the rows.
pub fn grid_of(rows: Str) -> Grid { Grid.parse(rows.replace(" ", "\n")) }

pub fn small_puzzle() -> Puzzle { Puzzle.new(Grid.parse(solution_text)) }

// Returns the one alternative in a grid of the small puzzle.
pub fn alternative_of(rows: Str) -> Alternative {
  [only] = alternative.all_in(small_puzzle(), grid_of(rows)) else panic("it hasn't just one")
  only
}

pub fn round_of(solution: Str, grids: [(Str, Str)]) -> Round {
  puzzle = Puzzle.new(Grid.parse(solution))
  contestants = grids.map(((name, rows)) => Contestant.new(name, grid_of(rows), puzzle.solution))
  Round.new(
    puzzle,
    clues.parse(clues_text, puzzle.entries),
    contestants,
    WordList.parse(words_text),
  )
}

pub fn small_round() -> Round { round_of(solution_text, grid_texts) }

// Returns a round of the small puzzle with the names and the word list of model.tests. Each grid is
// its nine squares.
pub fn round_with(grids: [Text]) -> Round {
  names = List.filled_by(grids.size, index => model.name_of(index))
  rows = grids.map(grid => "{grid[..3]} {grid[3..6]} {grid[6..]}")
  base = round_of(
    solution_text,
    List.filled_by(grids.size, index => (names[index][..], rows[index][..])),
  )
  words = WordList.parse(model.word_list(grids).join("\n"))
  Round.new(base.puzzle, base.clues, base.contestants, words)
}

// Generated rounds seldom have these: an answer that's defensible in one grid of several, one with
// more crossings than fit, and a commonest wrong answer that has two wrong letters, or a blank.
pub const awkward_grids: List<Text> = [
  "PPPAREBEN",
  "PPPXXXBEN",
  "PPP___BEN",
  "PPPAREXXX",
  "CATAREBEN",
  "CATAREBEN",
  "CATAREP_N",
  "CATAREP_N",
]

// Makes every clue this many phrases long, at ten columns each.
pub fn with_long_clues(round: Round, phrases: Size) -> Round {
  clues = List.filled(round.clues.size, "and so on ".repeat(phrases))
  Round.new(round.puzzle, clues, round.contestants, round.words)
}

pub fn entry_id(round: Round, label: Str) -> EntryId {
  round.puzzle.entries.find_where(entry => entry.label() == label) else panic("there's no {label}")
}

// Has the small round in the folder "final", and its word list in words.txt.
pub fn disk_with_round() -> FakeDisk {
  var disk = FakeDisk.new()
  disk.files["final/solution.txt"] = copy solution_text.bytes
  disk.files["final/clues.txt"] = copy clues_text.bytes
  disk.files["words.txt"] = copy words_text.bytes
  for (name, rows) in grid_texts {
    disk.files["final/grids/{name}.txt"] = rows.replace(" ", "\n").into_bytes()
  }

  disk
}
