// Reads the clues, and checks their numbers against the ones that the grid gives.
import unicode
import ./problem { Problem }
import ./puzzle { Direction, Entry }

fn parse_heading(line: Str) -> Direction? {
  Direction.from_name(line.trim_suffix(":").lower_ascii())
}

// Reads "17. A clue" or "17 A clue".
fn parse_clue(line: Str) -> (Int, Str)? {
  (digits, rest) = unicode.split_prefix_where(line, char => char.is_digit())
  is_separated = rest.is_empty() or rest[0] == '.' or rest[0].is_space()
  if not is_separated { return none }
  (try digits.to_int(), unicode.trim(rest.trim_prefix(".")))
}

// Returns a clue for each entry, in the same order.
pub fn parse(text: Str, entries: [Entry]) -> List<Text> {
  var clues = List.filled<Text?>(entries.size, none), heading: Direction? = none
  for index, untrimmed in text.lines() {
    line = unicode.trim(untrimmed)
    if line.is_empty() { continue }
    if parse_heading(line) is some(direction) {
      heading = direction
      continue
    }

    direction = heading else fail on_line(index, "expected Across or Down")
    (number, clue) = parse_clue(line) else fail on_line(index, "expected a number and a clue")
    name = "{number}-{direction.title}"
    id = entries.find_where(entry => entry.number == number and entry.direction == direction)
      else fail on_line(index, "the grid has no {name}")

    if clues[id] is not none { fail on_line(index, "{name} already has a clue") }
    clues[id] = clue
  }

  var complete = List<Text>()
  for id, clue in clues {
    complete.push(clue else fail Problem { message: "{entries[id].title()} has no clue" })
  }

  complete
}

fn on_line(index: Size, message: Str) -> Problem {
  Problem { message: "line {index + 1}: {message}" }
}
