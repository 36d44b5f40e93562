// What an alternative is.
//
// A wrong letter changes both entries that run through it, and either of those may hold another
// wrong letter, which changes a third. An *alternative* is all the wrong letters that are tied
// together in that way, and it *changes* the entries that run through them.
//
// ties.stet finds those entries in one grid, and they're all that verdict.stet needs. A ruling has
// to apply to any grid, so here an alternative is kept as its letters and their squares.
import ./grid { Grid, Square, spell }
import ./marking { is_wrong_letter, mark }
import ./puzzle { EntryId, Puzzle, written_in }
import ./ties { changed_entries }

pub data Letter { position: Size, char: Char }

pub fn Letter.is_in(self, grid: Grid) -> Bool { grid.squares[@position] == :letter(@char) }

// The letters are in reading order, so the same letters in the same squares are one value.
pub data Alternative { letters: List<Letter> } where not letters.is_empty()

// Returns each group of wrong letters that are tied together in the grid.
pub fn all_in(puzzle: Puzzle, grid: Grid) -> List<Alternative> {
  claim every each in result { has_letters(grid, each) }

  var found = List<Alternative>(), covered = Set<EntryId>()
  for id in puzzle.entry_ids() {
    if covered.has(id) or wrong_letters_in(puzzle, grid, id).is_empty() { continue }
    changed = changed_entries(puzzle, grid, id)
    var letters = changed.flat_map(each => wrong_letters_in(puzzle, grid, each))
    letters.sort_by(letter => letter.position)
    letters.dedup()
    found.push(Alternative { letters })
    covered.extend(changed)
  }

  found
}

fn wrong_letters_in(puzzle: Puzzle, grid: Grid, id: EntryId) -> List<Letter> {
  claim every letter in result { has_letter(grid, letter) }

  puzzle.entries[id].positions.filter_map(
    position => wrong_letter(puzzle, position, grid.squares[position])
  )
}

// Returns what was written in this square, if it's a wrong letter.
fn wrong_letter(puzzle: Puzzle, position: Size, written: Square) -> Letter? {
  if written is :letter(char) and mark(puzzle.solution.squares[position], written) is :wrong {
    Letter { position, char }
  } else {
    none
  }
}

// Returns what this word alone changes in the solution, or none if it has no wrong letter. Its
// blanks are left out, since they can't be forgiven.
pub fn of_word(puzzle: Puzzle, id: EntryId, word: [Square]) -> Alternative? {
  require id < puzzle.entries.size, word.size == puzzle.entries[id].positions.size

  // **A ruling on an answer is on all of its wrong letters, and on nothing else.**
  claim every index, position in puzzle.entries[id].positions {
    if is_wrong_letter(puzzle.solution.squares[position], word[index]) {
      result is some(heard) and covers(heard, position)
    }
  }

  claim if result is some(heard) {
    every letter in heard.letters { is_wrong_in(puzzle, id, word, letter) }
  }

  // **Nobody who wrote the answer is left out of its ruling,** whatever else they got wrong.
  claim if result is some(heard) {
    every grid: Grid {
      if written_in(puzzle.entries[id], grid) == word { has_letters(grid, heard) }
    }
  }

  var letters = List<Letter>()
  for index, position in puzzle.entries[id].positions {
    if wrong_letter(puzzle, position, word[index]) is some(letter) { letters.push(letter) }
  }

  if letters.is_empty() { none } else { Alternative { letters } }
}

// Whether the grid has all of its letters, whatever else is wrong or blank.
pub fn Alternative.is_in(self, grid: Grid) -> Bool {
  claim result == has_letters(grid, self)

  @letters.all(letter => letter.is_in(grid))
}

// Returns the entries that it changes, in the order of the clues.
pub fn Alternative.entries(self, puzzle: Puzzle) -> List<EntryId> {
  claim every id in result { changes(puzzle, self, id) }
  claim every id in 0..puzzle.entries.size {
    if changes(puzzle, self, id) { result.has(id) }
  }

  var ids = @letters.flat_map(letter => puzzle.entries_at[letter.position])
  ids.sort()
  ids.dedup()
  ids
}

// Returns the solution with just these letters changed.
pub fn Alternative.alone_in(self, solution: Grid) -> Grid {
  var squares = copy solution.squares
  for letter in @letters { squares[letter.position] = :letter(letter.char) }
  Grid { width: solution.width, squares }
}

// Names the words that it alone makes in the solution, as in "19A GEL, 15D ELL".
pub fn Alternative.title(self, puzzle: Puzzle) -> Text {
  grid = @alone_in(puzzle.solution)
  @entries(puzzle)
    .map(id => "{puzzle.entries[id].label()} {spell(puzzle.entries[id].word_in(grid))}")
    .join(", ")
}

// Sorts alternatives by their squares in reading order, and then by their letters.
pub fn Alternative.reading_order(self) -> (List<Size>, List<Char>) {
  (@letters.map(letter => letter.position), @letters.map(letter => letter.char))
}

// Whether the word has this letter in this square of its entry, and the solution has another.
spec fn is_wrong_in(puzzle: Puzzle, id: EntryId, word: [Square], letter: Letter) -> Bool {
  id < puzzle.entries.size
    and puzzle.solution.squares.get(letter.position) != :letter(letter.char)
    and any index, position in puzzle.entries[id].positions {
      position == letter.position and word.get(index) == :letter(letter.char)
    }
}

pub spec fn has_letters(grid: Grid, alternative: Alternative) -> Bool {
  every letter in alternative.letters { has_letter(grid, letter) }
}

pub spec fn has_letter(grid: Grid, letter: Letter) -> Bool {
  letter.position < grid.squares.size and grid.squares[letter.position] == :letter(letter.char)
}

// Whether one of the alternative's letters is in this square.
pub spec fn covers(alternative: Alternative, position: Int) -> Bool {
  any letter in alternative.letters { letter.position == position }
}

// Whether one of the alternative's letters is in this entry.
pub spec fn changes(puzzle: Puzzle, alternative: Alternative, id: Int) -> Bool {
  0 <= id < puzzle.entries.size
    and any letter in alternative.letters { puzzle.entries[id].positions.has(letter.position) }
}
