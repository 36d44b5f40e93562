// A plain model of the pages, for the puzzle in fixture.tests. It works on text, and shares
// no code with the program. A grid is its nine squares in reading order, with _ for a blank.

pub const solution = "CATAREBEN"

pub data Clue { label: Text, text: Text, positions: List<Int> }

pub const clues: List<Clue> = [
  Clue { label: "1A", text: "Tom, for one", positions: [0, 1, 2] },
  Clue { label: "4A", text: "Exist", positions: [3, 4, 5] },
  Clue { label: "5A", text: "Big London bell", positions: [6, 7, 8] },
  Clue { label: "1D", text: "Taxi", positions: [0, 3, 6] },
  Clue { label: "2D", text: "Land unit", positions: [1, 4, 7] },
  Clue { label: "3D", text: "Perfect score", positions: [2, 5, 8] },
]

pub fn Clue.word(self, grid: Str) -> Text { @positions.map(at => "{Char(grid[at])}").join("") }

pub fn Clue.line(self) -> Text {
  "{@label.replace("A", "-Across").replace("D", "-Down")}: {@text}"
}

// The word list has every word that has no X.
pub fn is_listed(word: Str) -> Bool { not word.has('X') and not word.has('_') }

fn is_wrong(grid: Str, at: Int) -> Bool { grid[at] != '_' and grid[at] != solution[at] }
fn wrong_in(grid: Str, clue: Clue) -> Int { clue.positions.count(at => is_wrong(grid, at)) }

fn wrong_squares(grid: Str) -> Int {
  List.filled_by(grid.size, at => at).count(at => is_wrong(grid, at))
}

fn is_defensible(grid: Str, start: Clue) -> Bool {
  var squares = start.positions.filter(at => is_wrong(grid, at))
  for _ in clues {
    for clue in clues {
      if not clue.positions.any(at => squares.has(at)) { continue }
      if not is_listed(clue.word(grid)) { return false }
      squares += clue.positions.filter(at => is_wrong(grid, at))
    }
  }

  not squares.is_empty()
}

fn grids_text(count: Int) -> Text { count.with_noun("grid", "grids") }

fn cell(count: Int) -> Text {
  if count == 0 { "·" } else { "{count}" }
}

// A verdict shows only if it's defensible, since a refusal may have several true reasons.
fn flag(grid: Str, clue: Clue) -> Str {
  if is_defensible(grid, clue) { " defensible" } else { "" }
}

pub fn totals_line(grids: [Text]) -> Text {
  wrong = grids.sum(grid => wrong_squares(grid)).with_noun("wrong square", "wrong squares")
  blank = grids.sum(grid => grid.count("_")).with_noun("blank square", "blank squares")
  perfect = grids.count(grid => grid == solution)
  "{grids_text(grids.size)}, {perfect} perfect. In all: {wrong}, {blank}."
}

pub fn entry_rows(grids: [Text], is_defensible_only: Bool) -> List<Text> {
  clues
    .filter(clue => not is_defensible_only or grids.any(grid => is_defensible(grid, clue)))
    .sorted_by(clue => grids.count(grid => clue.word(grid) == clue.word(solution)))
    .map(clue => {
      counts = [
        grids.count(grid => clue.word(grid) != clue.word(solution)),
        grids.count(grid => wrong_in(grid, clue) > 0),
        grids.count(grid => clue.word(grid).has('_')),
        grids.count(grid => is_defensible(grid, clue)),
      ]
      "{clue.label} {clue.word(solution)} {clue.text} {counts.map(count => cell(count)).join(" ")}"
    })
}

pub fn writers(grids: [Text], clue: Clue, word: Str) -> List<Text> {
  grids.filter(grid => clue.word(grid) == word)
}

pub fn answers(grids: [Text], clue: Clue) -> List<Text> {
  Set.of(grids.map(grid => clue.word(grid)))
    .keys()
    .sorted()
    .sorted_by(word => -writers(grids, clue, word).size)
}

pub fn preview_line(grids: [Text], clue: Clue) -> Text {
  wrong_grids = grids.filter(grid => wrong_in(grid, clue) > 0)
  word = answers(wrong_grids, clue).first() else return "Nobody wrote a wrong letter here."
  "Commonest wrong answer: {word}, in {grids_text(writers(grids, clue, word).size)}"
}

pub fn answer_line(grids: [Text], clue: Clue, word: Str) -> Text {
  count = grids_text(writers(grids, clue, word).size)
  if word == clue.word(solution) { return "{word} is correct, and is in {count}." }
  "{word} for {clue.word(solution)}, in {count}."
}

pub fn answer_rows(grids: [Text], clue: Clue, rulings: Map<Text, Text>) -> List<Text> {
  answers(grids, clue).map(word => {
    given = writers(grids, clue, word)
    defensible = given.count(grid => is_defensible(grid, clue))
    verdict: Text = if word == clue.word(solution) {
      "correct"
    } else if word.has('_') {
      "unfinished"
    } else if not is_listed(word) {
      "not in the list"
    } else if defensible == 0 {
      "a word, but a crossing fails"
    } else {
      "defensible in {defensible} of {given.size}"
    }

    ruling = ruling_on(clue, word, rulings).map(name => " {name}") else ""
    "{word} {given.size} {cell(wrong_in(given[0], clue))} {cell(word.count("_"))} {verdict}{ruling}"
  })
}

pub fn crossing_rows(grids: [Text], clue: Clue, word: Str) -> List<Text> {
  given = writers(grids, clue, word)
  clue.positions.filter(at => given[0][at] != solution[at]).flat_map(at => {
    other = clues.first_where(each => each != clue and each.positions.has(at))
      else panic("two entries cross in every square")
    answers(given, other).map(became => {
      count = writers(given, other, became).size
      listed = if is_listed(became) { "yes" } else { "no" }
      "{other.label} {other.word(solution)} {became} {count} {listed} {other.text}"
    })
  })
}

// Returns the indexes of the grids that have an answer, in the order that they're listed.
pub fn attempts(grids: [Text], clue: Clue, word: Str) -> List<Int> {
  given =
    List.filled_by(grids.size, index => index).filter(index => clue.word(grids[index]) == word)
  given.filter(index => is_defensible(grids[index], clue))
    + given.filter(index => not is_defensible(grids[index], clue))
}

pub fn name_of(index: Int) -> Text { "No.{index}" }

pub fn attempt_rows(grids: [Text], clue: Clue, word: Str) -> List<Text> {
  attempts(grids, clue, word).map(index => {
    grid = grids[index]
    "{name_of(index)} {cell(wrong_squares(grid))} {cell(grid.count("_"))}{flag(grid, clue)}"
  })
}

pub fn missed_rows(grid: Str, opened: Clue) -> List<Text> {
  clues
    .filter(clue => clue == opened or clue.word(grid) != clue.word(solution))
    .map(clue => "{clue.label} {clue.word(grid)}{flag(grid, clue)}")
}

// From here on, an alternative is the solution with just its letters changed.

fn changed_squares(grid: Str) -> List<Int> {
  List.filled_by(grid.size, at => at).filter(at => is_wrong(grid, at))
}

fn changed_clues(alternative: Str) -> List<Clue> {
  clues.filter(clue => clue.word(alternative) != clue.word(solution))
}

fn alternative_at(grid: Str, start: Int) -> Text {
  var squares: List<Int> = [start]
  for _ in clues {
    for clue in clues {
      if clue.positions.any(at => squares.has(at)) {
        squares += clue.positions.filter(at => is_wrong(grid, at) and not squares.has(at))
      }
    }
  }

  List.filled_by(9, at => "{Char(if squares.has(at) { grid[at] } else { solution[at] })}").join("")
}

// The solution with this answer's letters written in.
pub fn alone(clue: Clue, word: Str) -> Text {
  var squares = solution.chars.map(char => "{char}")
  for index, at in clue.positions {
    if word[index] != '_' { squares[at] = "{Char(word[index])}" }
  }

  squares.join("")
}

pub fn ruling_on(clue: Clue, word: Str, rulings: Map<Text, Text>) -> Text? {
  if alone(clue, word) == solution { return none }
  rulings.get(alone(clue, word)) else "undecided"
}

pub fn has(grid: Str, alternative: Str) -> Bool {
  changed_squares(alternative).all(at => grid[at] == alternative[at])
}

// `words` are those in the word list.
fn is_all_listed(alternative: Str, words: [Text]) -> Bool {
  changed_clues(alternative).all(clue => words.has(clue.word(alternative)))
}

pub fn word_list(grids: [Text]) -> List<Text> {
  grids.flat_map(grid => clues.map(clue => clue.word(grid))).filter(word => is_listed(word))
}

pub fn alternatives(grids: [Text], rulings: Map<Text, Text>) -> List<Text> {
  found = grids.flat_map(grid => changed_squares(grid).map(at => alternative_at(grid, at)))
  Set.of(found + rulings.keys().filter(each => rulings[each] != "undecided"))
    .keys()
    .sorted()
    .sorted_by(each => changed_squares(each).map(at => "{at}").join(""))
    .sorted_by(each => -grids.count(grid => has(grid, each)))
    .sorted_by(each => not is_all_listed(each, word_list(grids)))
}

// `rulings` has a word for each alternative that was ruled on.
pub fn hearing_rows(grids: [Text], rulings: Map<Text, Text>) -> List<Text> {
  alternatives(grids, rulings).map(each => {
    words = changed_clues(each).map(clue => "{clue.label} {clue.word(each)}").join(", ")
    listed = yes_or_no(is_all_listed(each, word_list(grids)))
    "{words} {listed} {grids.count(grid => has(grid, each))} {rulings.get(each) else "undecided"}"
  })
}

fn yes_or_no(is_so: Bool) -> Str {
  if is_so { "yes" } else { "no" }
}

pub fn forgiven(grid: Str, rulings: Map<Text, Text>) -> List<Int> {
  var left = rulings.keys().filter(each => rulings[each] == "accepted" and has(grid, each))
  var squares = List<Int>()
  while left.min_by(each => (-wrong_squares(each), changed_squares(each))) is some(found) {
    first = copy found
    squares += changed_squares(first)
    left.retain(each => not changed_clues(each).any(clue => changed_clues(first).has(clue)))
  }

  squares.sorted()
}

// The squares that are wrong, blank and forgiven, and then 1 for a perfect grid or else 0.
fn figures(grid: Str, rulings: Map<Text, Text>) -> List<Int> {
  pardoned = forgiven(grid, rulings)
  wrong = changed_squares(grid).count(at => not pardoned.has(at))
  [wrong, grid.count("_"), pardoned.size, if wrong == 0 and not grid.has('_') { 1 } else { 0 }]
}

pub fn ruled_totals_line(grids: [Text], rulings: Map<Text, Text>) -> Text {
  sums = List.filled_by(4, column => grids.sum(grid => figures(grid, rulings)[column]))
  "In all: {sums[0]} wrong, {sums[1]} blank, {sums[2]} forgiven, {sums[3]} perfect."
}

// The rows of those who have the alternative. Everyone has the solution.
pub fn contestant_rows(grids: [Text], rulings: Map<Text, Text>, alternative: Str) -> List<Text> {
  List
    .filled_by(grids.size, index => index)
    .filter(index => has(grids[index], alternative))
    .map(index => {
      row = figures(grids[index], rulings)
      "{name_of(index)} {cell(row[0])} {cell(row[1])} {cell(row[2])} {yes_or_no(row[3] == 1)}"
    })
}
