// The solution, and the entries that its black squares divide it into.
import ./grid { Grid, Square }
import ./numbering
import ./problem { Problem }

pub table Direction | title: Str | initial: Str {
  across            | "Across"   | "A"
  down              | "Down"     | "D"
}

pub data Entry { number: Size, direction: Direction, positions: List<Size> }

// A short name, such as 17A.
pub fn Entry.label(self) -> Text { "{@number}{@direction.initial}" }

// A full name, such as 17-Across.
pub fn Entry.title(self) -> Text { "{@number}-{@direction.title}" }

// Returns what a grid has in this entry's squares.
pub fn Entry.word_in(self, grid: Grid) -> List<Square> {
  claim result.size == @positions.size
  claim every index, position in @positions { result[index] == grid.squares[position] }
  claim result == written_in(self, grid)

  @positions.map(position => grid.squares[position])
}

// The same for claims, which need a value even for a grid that's too small.
pub spec fn written_in(entry: Entry, grid: Grid) -> [Square] {
  entry.positions.map(position => grid.squares.get(position) else :black)
}

// An index into `Puzzle.entries`.
pub type EntryId = Size

pub type Puzzle {
  pub readonly solution: Grid,
  // The across entries by number, and then the down ones.
  pub readonly entries: List<Entry>,
  // For each position, the entries that run through it.
  pub readonly entries_at: List<List<EntryId>>,
}
  claim not @solution.squares.has(:blank)
  claim @entries_at.size == @solution.squares.size
  claim are_inside(@entries, @solution.squares.size)
  claim is_index_of(@entries, @entries_at)
  // **The entries have the numbers that they'd have in the printed puzzle.**
  claim numbering.is_as_printed(@solution, @entries)
  claim numbering.cross_once(@entries)
  claim every ids in @entries_at { ids.all_distinct(id => id) }

pub spec fn are_inside(entries: [Entry], square_count: Int) -> Bool {
  every entry in entries {
    every position in entry.positions { position < square_count }
  }
}

pub spec fn is_index_of(entries: [Entry], entries_at: [List<EntryId>]) -> Bool {
  every position, ids in entries_at {
    (every id in ids { id < entries.size and entries[id].positions.has(position) })
      and every id, entry in entries {
        if entry.positions.has(position) { ids.has(id) }
      }
  }
}

pub fn Puzzle.new(take solution: Grid) -> Puzzle {
  claim if succeeds { result.solution == solution }
  claim succeeds
    == (not solution.squares.has(:blank)
      and any position in 0..solution.squares.size { numbering.has_number(solution, position) })

  if solution.squares.find(:blank) is some(position) {
    fail Problem { message: "{solution.place(position)}: a solution can't have a blank square" }
  }

  entries = number_entries(solution)
  if entries.is_empty() {
    fail Problem { message: "it has no entry of two or more squares" }
  }

  proof numbering.printed_entries_cross_once(solution, entries)
  entries_at = index_by_position(entries, solution.squares.size)
  Puzzle { solution, entries, entries_at }
}

pub fn Puzzle.entry_ids(self) -> List<EntryId> { List.filled_by(@entries.size, id => EntryId(id)) }

pub fn Puzzle.solution_to(self, id: EntryId) -> List<Square> { @entries[id].word_in(@solution) }

// Returns the positions from `start` up to the next black square or the edge.
fn run_from(grid: Grid, start: Size, direction: Direction) -> List<Size> {
  proved require start < grid.squares.size
  claim every position in result { position < grid.squares.size }
  claim numbering.is_run(grid, start, direction, result)

  (step, end) = match direction {
    :across => (1, (grid.row_of(start) + 1) * grid.width)
    :down => (grid.width, grid.squares.size)
  }

  var positions = List<Size>(), position: Int = start
  while position < end and grid.squares[position] is not :black {
    positions.push(position)
    position += step
  }

  positions
}

fn follows_white_square(grid: Grid, position: Size, direction: Direction) -> Bool {
  proved require position < grid.squares.size
  claim result == numbering.is_white_at(grid, position, direction, -1)

  match direction {
    :across => grid.column_of(position) > 0 and grid.squares[position - 1] is not :black
    :down => position >= grid.width and grid.squares[position - grid.width] is not :black
  }
}

// An entry is a whole run of two or more white squares. Each square that starts one takes the next
// number, in reading order.
fn number_entries(grid: Grid) -> List<Entry> {
  claim are_inside(result, grid.squares.size)
  claim numbering.is_as_printed(grid, result)

  var entries = List<Entry>(), number: Size = 1
  for start in 0..grid.squares.size {
    invariant number == numbering.number_at(grid, start)
    invariant every entry in entries {
      numbering.is_entry_of(grid, entry) and entry.number < number
    }

    invariant every earlier in 0..start {
      every direction: Direction { numbering.is_covered(grid, entries, earlier, direction) }
    }

    invariant every j in 0..entries.size {
      every i in 0..j {
        entries[i].number != entries[j].number or entries[i].direction != entries[j].direction
      }
    }

    count_before = entries.size
    for direction in Direction.all {
      if follows_white_square(grid, start, direction) { continue }
      positions = run_from(grid, start, direction)
      if positions.size >= 2 { entries.push(Entry { number, direction, positions }) }
    }

    if entries.size > count_before { number += 1 }
  }

  entries.sorted_by(entry => (Int(entry.direction), entry.number))
}

fn index_by_position(entries: [Entry], square_count: Size) -> List<List<EntryId>> {
  proved require every entry in entries { entry.positions.all_distinct(position => position) }
  claim result.size == square_count and is_index_of(entries, result)
  claim every ids in result { ids.all_distinct(id => id) }

  var entries_at = List.filled(square_count, List<EntryId>())
  for id, entry in entries {
    for done, position in entry.positions {
      invariant every at, ids in entries_at {
        ids.all_distinct(each => each) and every each in ids {
          each < id or (each == id and entry.positions[..done].has(at))
        }
      }

      entries_at[position].push(id)
    }
  }

  entries_at
}
