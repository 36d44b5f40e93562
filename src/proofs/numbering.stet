// Why entries that are numbered as in print cross at most once.
part of numbering

pub proof fn printed_entries_cross_once(grid: Grid, entries: [Entry]) {
  require is_as_printed(grid, entries)
  claim cross_once(entries)

  prove every a in 0..entries.size {
    every b in 0..entries.size {
      if a != b { share_at_most_one(entries[a], entries[b]) }
    }
  } by {
    entries_cross_once(grid, entries[a], entries[b])
  }
}

proof fn entries_cross_once(grid: Grid, a: Entry, b: Entry) {
  require is_entry_of(grid, a),
    is_entry_of(grid, b),
    a.direction != b.direction or a.number != b.number
  claim share_at_most_one(a, b)

  // An across entry's squares are less than a row apart and a down entry's aren't, so only entries
  // that run the same way need a step.
  if a.direction == b.direction {
    prove every i, p in a.positions {
      every j, q in b.positions { p != q }
    } by {
      runs_are_apart(grid, a.direction, a.positions, b.positions, i, j)
    }
  }
}

proof fn runs_are_apart(grid: Grid, direction: Direction, a: [Size], b: [Size], i: Int, j: Int) {
  require 0 <= i < a.size, 0 <= j < b.size, a[0] != b[0]
  require starts_entry(grid, a[0], direction), is_run(grid, a[0], direction, a)
  require starts_entry(grid, b[0], direction), is_run(grid, b[0], direction, b)
  claim a[i] != b[j]

  if i > j {
    prove is_white_at(grid, a[0], direction, i - j - 1)
      and is_white_at(grid, a[0], direction, i - j)
  } else if j > i {
    prove is_white_at(grid, b[0], direction, j - i - 1)
      and is_white_at(grid, b[0], direction, j - i)
  }
}
