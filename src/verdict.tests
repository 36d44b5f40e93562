import ./grid { Square, spell }

const solution = "CAT\nARE\nBEN"

fn verdict_text(written: Str, label: Str, list: Str) -> Text {
  puzzle = Puzzle.new(Grid.parse(solution))
  words = WordList.parse(list.replace(" ", "\n"))
  start = puzzle.entries.find_where(entry => entry.label() == label) else panic("no {label}")
  match judge(puzzle, words, Grid.parse(written), start) {
    :no_wrong_letter => "no wrong letter"
    :defensible(ids) => "defensible: {ids.map(id => puzzle.entries[id].label()).join(" ")}"
    :unlisted(id) => "unlisted: {puzzle.entries[id].label()}"
  }
}

test "an alternative has to make words in both directions" {
  written = "CAP\nARE\nBEN"
  expect verdict_text(written, "1A", "cap pen") == "defensible: 1A 3D"
  expect verdict_text(written, "3D", "cap pen") == "defensible: 3D 1A"
  expect verdict_text(written, "1A", "cap") == "unlisted: 3D"
  expect verdict_text(written, "1A", "pen") == "unlisted: 1A"
  expect verdict_text(written, "1A", "") == "unlisted: 1A"
}

test "an entry with no wrong letter offers no alternative" {
  expect verdict_text(each("CAT\nARE\nBEX", "C.T\nARE\nBEN"), "1A", "cat ct are")
    == "no wrong letter"
}

test "a blank in any changed entry spoils the alternative" {
  expect verdict_text(".AP\nARE\nBEN", "1A", "cap pen cab") == "unlisted: 1A"
  expect verdict_text("CAP\nARE\nBE.", "1A", "cap pen ben") == "unlisted: 3D"
}

test "an error that isn't tied to the alternative doesn't spoil it" {
  expect verdict_text(each("CAP\nARE\nXEN", "CAP\nA.E\nBEN"), "1A", "cap pen")
    == "defensible: 1A 3D"
}

test "wrong letters are followed from one entry to the next" {
  written = "CAP\nARE\nDET"
  expect verdict_text(written, "1A", "cap pet det cad") == "defensible: 1A 3D 5A 1D"
  expect verdict_text(written, "1A", "cap pet det pen") == "unlisted: 1D"
}

test "a square that's in only one entry needs only that word" {
  puzzle = Puzzle.new(Grid.parse("CAT\nO#O"))
  expect judge(puzzle, WordList.parse("cut"), Grid.parse("CUT\nO#O"), 0) == :defensible([0])
}

// The model grows a set of wrong squares, and not of entries, until nothing more can be added.
fn model_changed_entries(puzzle: Puzzle, grid: Grid, start: EntryId) -> List<EntryId> {
  var squares = Set<Size>()
  for _ in 0..=grid.squares.size {
    for id, entry in puzzle.entries {
      if id != start and not entry.positions.any(position => squares.has(position)) { continue }
      for position in entry.positions {
        square = grid.squares[position]
        if square != :blank and square != puzzle.solution.squares[position] {
          squares.add(position)
        }
      }
    }
  }

  List
    .filled_by(puzzle.entries.size, id => Size(id))
    .filter(id => puzzle.entries[id].positions.any(position => squares.has(position)))
}

test "every way to fill a small grid gets the model's verdict" {
  puzzle = Puzzle.new(Grid.parse("AAA\nAA#\nAAA"))
  list = each(["AB", "BA", "AAB", "ABA", "BAA"], ["BB", "AB", "BBA", "BAB", "AAB", "BAA", "BBB"])
  words = WordList.parse(list.join("\n"))
  choices = [Square.letter('A'), :letter('B'), :blank]
  for filling in 0..3.pow(8) {
    var grid = copy puzzle.solution, rest = filling
    for position in [0, 1, 2, 3, 4, 6, 7, 8] {
      grid.squares[position] = choices[rest % 3]
      rest /= 3
    }

    for start in 0..puzzle.entries.size {
      changed = model_changed_entries(puzzle, grid, start)
      unlisted = changed.filter(id => not list.has(spell(puzzle.entries[id].word_in(grid))))
      match judge(puzzle, words, grid, start) {
        :no_wrong_letter => expect changed.is_empty()
        :defensible(ids) => expect ids.sorted() == changed and unlisted.is_empty()
        :unlisted(id) => expect unlisted.has(id)
      }
    }
  }
}
