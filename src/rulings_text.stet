// The text of a rulings file: a heading, the solution, a line for each ruling, and a checksum.
import crc
import ./alternative { Alternative }
import ./grid { Grid, spell }
import ./problem { Problem }
import ./puzzle { Puzzle }
import ./rulings { Ruling, Rulings }

pub const heading =
  "Rulings made in the Wrong Squares Browser, which refuses this file if it's edited."

pub fn format(puzzle: Puzzle, rulings: Rulings) -> Text {
  lines = opening_lines(puzzle.solution)
    + rulings.made.map((alternative, ruling) => ruling_line(puzzle, alternative, ruling))
  "{lines.join("\n")}\n{checksum_line(lines)}\n"
}

pub fn parse(text: Str, puzzle: Puzzle) -> Rulings {
  var lines = text.lines().map(line => "{line}")
  if lines.first() != heading { fail Problem { message: "it isn't a rulings file" } }

  // Without this, a file that had lost a line, or had a letter changed, could seem sound.
  last = lines.pop()
  if last != checksum_line(lines) {
    fail Problem { message: "it's damaged or was edited, since it doesn't match its checksum" }
  }

  opening = opening_lines(puzzle.solution)
  if lines.first_items(opening.size) != opening {
    fail Problem { message: "its rulings were made for another solution" }
  }

  var read = Rulings.new()
  for index in opening.size..lines.size {
    (alternative, ruling) = parse_ruling(lines[index], puzzle)
      else fail Problem { message: "line {index + 1} isn't a ruling on an alternative" }
    if read.on(alternative) is not :undecided {
      fail Problem { message: "line {index + 1} rules on an alternative for the second time" }
    }

    read.set(alternative, ruling)
  }

  read
}

fn opening_lines(solution: Grid) -> List<Text> {
  var lines: List<Text> = [heading, "", "Solution:"]
  for row in solution.squares.chunks(solution.width) { lines.push(spell(row)) }
  lines + ["", "Rulings:"]
}

fn ruling_line(puzzle: Puzzle, alternative: Alternative, ruling: Ruling) -> Text {
  "{ruling.name} {alternative.title(puzzle)}"
}

fn checksum_line(lines: [Text]) -> Text { "Checksum: {crc.crc32(0, lines.join("\n")).hex(8)}" }

// Writes the line's words into the solution. They have to make one alternative, and be all its
// words.
fn parse_ruling(line: Str, puzzle: Puzzle) -> (Alternative, Ruling)? {
  (name, words) = line.cut(' ')
  ruling = try Ruling.from_name(name)
  var squares = copy puzzle.solution.squares
  for named_word in (try words).split_text(", ") {
    (label, word) = named_word.cut(' ')
    entry = try puzzle.entries.first_where(each => each.label() == label)
    letters = (try word).char_list()
    if letters.size != entry.positions.size { return none }
    for index, position in entry.positions { squares[position] = :letter(letters[index]) }
  }

  [found] =
    alternative.all_in(puzzle, Grid { width: puzzle.solution.width, squares }) else return none
  if ruling is :undecided or line != ruling_line(puzzle, found, ruling) { return none }
  (found, ruling)
}
