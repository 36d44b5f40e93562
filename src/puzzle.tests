import ./grid { spell }

fn listed_entries(solution: Str) -> Text {
  puzzle = Puzzle.new(Grid.parse(solution))
  puzzle.entries.map(entry => "{entry.label()}={spell(entry.word_in(puzzle.solution))}").join(" ")
}

test listed_entries {
  "CAT\nARE\nBEN"       => "1A=CAT 4A=ARE 5A=BEN 1D=CAB 2D=ARE 3D=TEN"
  "#AB\nCDE\nFG#"       => "1A=AB 3A=CDE 4A=FG 1D=ADG 2D=BE 3D=CF"
  "CAT\nO#O\nWET"       => "1A=CAT 3A=WET 1D=COW 2D=TOT"
  "AB#CD"               => "1A=AB 2A=CD"
  "A\nB\n#\nC\n#\nD\nE" => "1D=AB 2D=DE"
}

test "a solution has to be finished, and have an entry" {
  expect Puzzle.new(Grid.parse("AB\n.D")) fails Problem {
    message: "row 2, column 1: a solution can't have a blank square",
  }

  expect Puzzle.new(Grid.parse(each("#", "A", "A#\n#B"))) fails Problem {
    message: "it has no entry of two or more squares",
  }
}

// Numbers a grid as one would by hand, by rows and columns.
fn model_entries(width: Size, height: Size, is_white: fn(Int, Int) -> Bool) -> List<Entry> {
  var across = List<Entry>(), down = List<Entry>(), number: Size = 0
  for y in 0..height {
    for x in 0..width {
      starts_across = is_white(x, y) and not is_white(x - 1, y) and is_white(x + 1, y)
      starts_down = is_white(x, y) and not is_white(x, y - 1) and is_white(x, y + 1)
      if starts_across or starts_down { number += 1 }
      if starts_across {
        var positions = List<Size>()
        while is_white(x + positions.size, y) { positions.push(y * width + x + positions.size) }
        across.push(Entry { number, direction: :across, positions })
      }

      if starts_down {
        var positions = List<Size>()
        while is_white(x, y + positions.size) { positions.push((y + positions.size) * width + x) }
        down.push(Entry { number, direction: :down, positions })
      }
    }
  }

  across + down
}

test "every pattern of black squares in a small grid is numbered as it would be by hand" {
  (width, height) = each((1, 8), (8, 1), (2, 5), (5, 2), (3, 4), (4, 3))
  for pattern in 0..1 << (width * height) {
    squares = List.filled_by(width * height, position => if ((pattern >> position) & 1) == 1 {
      Square.black
    } else {
      :letter('A')
    })

    expected = model_entries(
      width,
      height,
      (x, y) => 0 <= x < width and 0 <= y < height and squares[y * width + x] is not :black,
    )
    expect number_entries(Grid { width, squares }) == expected
  }
}

test "each square knows the entries that run through it" {
  puzzle = Puzzle.new(Grid.parse("CAT\nO#O\nWET"))
  labels = puzzle.entries_at.map(ids => ids.map(id => puzzle.entries[id].label()).join("+"))
  expect labels.join(" ") == "1A+1D 1A 1A+2D 1D  2D 3A+1D 3A 3A+2D"
}
