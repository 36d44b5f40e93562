// Draws a grid, with its errors marked and one entry picked out.
import extra/tui { Frame, Style }
import ./grid { Grid, Square }
import ./looks
import ./marking { mark }
import ./puzzle { Entry }

// Two cells of a terminal are about as wide as one is high.
const square_width = 2

pub fn width_of(grid: Grid) -> Size { grid.width * square_width }

// A grid that doesn't fit is scrolled to the entry, and the last row says which part is shown.
pub fn draw(edit frame: Frame, solution: Grid, grid: Grid, entry: Entry, forgiven: [Size]) {
  is_whole = width_of(grid) <= frame.columns and grid.height() <= frame.rows
  free_rows = if is_whole { frame.rows } else { max(frame.rows - 1, 0) }
  middle = entry.positions[entry.positions.size / 2]
  (top, bottom) = window(grid.row_of(middle), grid.height(), free_rows)
  (left, right) = window(grid.column_of(middle), grid.width, frame.columns / square_width)

  for row in top..bottom {
    for column in left..right {
      position = row * grid.width + column
      square = grid.squares[position]
      text = if square is :black { "██" } else { "{square.symbol()}" }
      is_picked = entry.positions.has(position)
      style = style_of(solution.squares[position], square, is_picked, forgiven.has(position))
      frame.put((column - left) * square_width, row - top, "  ", style)
      frame.put((column - left) * square_width, row - top, text, style)
    }
  }

  if not is_whole {
    frame.put(0, bottom - top, "rows {top + 1}-{bottom}, columns {left + 1}-{right}", looks.muted)
  }
}

// Returns the start and the end of as much of `0..total` as there's room for, around `middle`.
fn window(middle: Size, total: Size, room: Size) -> (Size, Size) {
  size = min(room, total)
  start = (middle - size / 2).clamp(0, total - size)
  (start, start + size)
}

// No two kinds of square differ only by their color.
fn style_of(expected: Square, given: Square, is_picked: Bool, is_forgiven: Bool) -> Style {
  if given is :black { return looks.muted }

  match mark(expected, given) {
    :wrong if is_forgiven => Style { ..looks.forgiven, reverse: true, underline: is_picked }
    :wrong => Style { ..looks.wrong, reverse: true, bold: true, underline: is_picked }
    :blank => Style { ..looks.blank, reverse: true, underline: is_picked }
    :right if is_picked => Style { color: :cyan, bold: true, underline: true }
    :right => looks.plain
  }
}
