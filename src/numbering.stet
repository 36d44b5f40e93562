// What it means for a grid's entries to be numbered as they would be in print. These definitions
// are only for claims, and share no code with the numbering in puzzle.stet.
part proofs/numbering

import ./grid { Grid }
import ./puzzle { Direction, Entry }

// Every entry is a whole run with its printed number, none is missing or repeated, and they're in
// the order of the clues.
pub spec fn is_as_printed(grid: Grid, entries: [Entry]) -> Bool {
  opaque
  (every entry in entries { is_entry_of(grid, entry) })
    and (every start in 0..grid.squares.size {
      every direction: Direction { is_covered(grid, entries, start, direction) }
    })
    and every j in 0..entries.size {
      every i in 0..j { comes_before(entries[i], entries[j]) }
    }
}

pub spec fn is_entry_of(grid: Grid, entry: Entry) -> Bool {
  entry.positions.size >= 2
    and starts_entry(grid, entry.positions[0], entry.direction)
    and is_run(grid, entry.positions[0], entry.direction, entry.positions)
    and entry.number == number_at(grid, entry.positions[0])
}

// Whether the entry that starts here, if one does, is in the list.
pub spec fn is_covered(grid: Grid, entries: [Entry], start: Int, direction: Direction) -> Bool {
  if starts_entry(grid, start, direction) {
    any entry in entries {
      entry.direction == direction and entry.positions.size > 0 and entry.positions[0] == start
    }
  }
}

pub spec fn comes_before(a: Entry, b: Entry) -> Bool {
  if a.direction == b.direction { a.number < b.number } else { a.direction is :across }
}

// The numbers count the squares that start an entry, in reading order.
pub spec fn number_at(grid: Grid, position: Int) -> Int {
  range_list(0, position).count(earlier => has_number(grid, earlier)) + 1
}

pub spec fn has_number(grid: Grid, position: Int) -> Bool {
  starts_entry(grid, position, :across) or starts_entry(grid, position, :down)
}

pub spec fn starts_entry(grid: Grid, position: Int, direction: Direction) -> Bool {
  not is_white_at(grid, position, direction, -1)
    and is_white_at(grid, position, direction, 0)
    and is_white_at(grid, position, direction, 1)
}

// Whether these are the white squares from `start` up to the next black square or the edge.
pub spec fn is_run(grid: Grid, start: Int, direction: Direction, positions: [Size]) -> Bool {
  (every steps, position in positions {
    position == position_at(grid, start, direction, steps)
      and is_white_at(grid, start, direction, steps)
  }) and not is_white_at(grid, start, direction, positions.size)
}

// Whether the square that's this many steps from `start` is in the grid, and is white.
pub spec fn is_white_at(grid: Grid, start: Int, direction: Direction, steps: Int) -> Bool {
  position = position_at(grid, start, direction, steps)
  is_in_row = 0 <= start % grid.width + steps < grid.width
  (direction is :down or is_in_row)
    and 0 <= position < grid.squares.size
    and grid.squares[position] is not :black
}

spec fn position_at(grid: Grid, start: Int, direction: Direction, steps: Int) -> Int {
  match direction {
    :across => start + steps
    :down => start + steps * grid.width
  }
}

// No square is in an entry twice, and two entries share at most one.
pub spec fn cross_once(entries: [Entry]) -> Bool {
  opaque
  (every entry in entries { entry.positions.all_distinct(position => position) })
    and every a in 0..entries.size {
      every b in 0..entries.size { a == b or share_at_most_one(entries[a], entries[b]) }
    }
}

spec fn share_at_most_one(a: Entry, b: Entry) -> Bool {
  every p in a.positions {
    every q in a.positions {
      if b.positions.has(p) and b.positions.has(q) { p == q }
    }
  }
}
