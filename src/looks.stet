// The styles and phrases that the pages share.
import extra/term_ui as ui
import extra/tui { Run, Style }
import ./grid { Grid, Square, spell }
import ./marking { Errors, mark }
import ./puzzle { EntryId }
import ./round { Round }
import ./rulings { Ruling }
import ./verdict { Verdict }

pub const plain = Style {}
pub const heading = Style { bold: true }
pub const muted = Style { dim: true }
pub const wrong = Style { color: :red }
pub const blank = Style { color: :yellow }
pub const warning = Style { color: :red, bold: true }
pub const forgiven = Style { color: :green }
pub const defensible = Style { color: :green, bold: true }

// The usual theme underlines a selected row that hasn't the focus, which hides its wrong letters.
pub const theme = ui.Theme { inactive_selection: Style { bold: true } }

// A table's borders and its headings.
pub const rows_around_table = 3
pub const min_table_rows = rows_around_table + 1

pub fn number_column(title: Str) -> ui.TableColumn {
  ui.TableColumn { title, width: :fit, align: :right }
}

pub fn word_column(title: Str) -> ui.TableColumn { ui.TableColumn { title, width: :fit } }

pub fn clue(round: Round, id: EntryId) {
  ui.text("{round.puzzle.entries[id].title()}: {round.clues[id]}")
}

// A longer clue is cut where it's above a table. It can be read whole beside a grid.
const max_clue_rows = 4

// Draws a clue above the rest of a page, and cuts it further if that would have too few rows.
pub fn below_clue(round: Round, id: EntryId, rows_needed: Size, rest: fn()) {
  ui.with_size((_, height) => {
    clue_rows = (height - rows_needed).clamp(0, max_clue_rows)
    ui.column(height: :at_most(clue_rows), () => clue(round, id))
    rest()
  })
}

// Draws a word so that its wrong letters stand out, even on a terminal with no colors.
pub fn marked_word(expected: [Square], given: [Square]) {
  runs = List.filled_by(given.size, at => Run {
    text: "{given[at].symbol()}",
    style: match mark(expected[at], given[at]) {
      :right => plain
      :wrong => Style { ..wrong, bold: true, underline: true }
      :blank => blank
    },
  })

  ui.styled_text(runs, wraps: false)
}

// Draws a count in a table. A zero is a dot, so that the other numbers stand out.
pub fn count_cell(count: Size, style: Style) {
  if count == 0 { return ui.label("·", style: muted, align: :right) }
  ui.label("{count}", style: style, align: :right)
}

// Names keys as the line of help does.
pub fn key_names(keys: [(Char, Str)]) {
  var runs = List<Run>()
  for (key, help) in keys {
    runs.push(Run { text: if runs.is_empty() { "{key} " } else { "  {key} " } })
    runs.push(Run { text: help, style: muted })
  }

  ui.styled_text(runs)
}

pub fn ruling_label(ruling: Ruling) {
  ui.label(ruling.name, style: match ruling {
    :undecided => muted
    :accepted => forgiven
    :rejected => wrong
  })
}

pub fn errors_text(errors: Errors) -> Text {
  wrong_squares = errors.wrong.with_noun("wrong square", "wrong squares")
  "{wrong_squares}, {errors.blank.with_noun("blank square", "blank squares")}"
}

pub fn grids_text(count: Size) -> Text { count.with_noun("grid", "grids") }

// Words the verdict on the entry `id` of a contestant's grid, with the reason for it.
pub fn verdict_run(round: Round, grid: Grid, id: EntryId, verdict: Verdict) -> Run {
  match verdict {
    :no_wrong_letter if has_blank(round, grid, id) => Run { text: "unfinished", style: muted }
    :no_wrong_letter => Run { text: "correct" }
    :defensible(changed) => Run {
      text: "defensible: {changed.map(other => named_word(round, grid, other)).join(", ")}",
      style: defensible,
    }
    :unlisted(other) => {
      reason = if has_blank(round, grid, other) { "is unfinished" } else { "isn't in the list" }
      Run { text: "{named_word(round, grid, other)} {reason}", style: muted }
    }
  }
}

fn has_blank(round: Round, grid: Grid, id: EntryId) -> Bool {
  round.puzzle.entries[id].word_in(grid).has(:blank)
}

fn named_word(round: Round, grid: Grid, id: EntryId) -> Text {
  entry = round.puzzle.entries[id]
  "{entry.label()} {spell(entry.word_in(grid))}"
}
