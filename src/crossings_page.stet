// An answer's own page: what it did to the crossing words, and the grids that have it.
import extra/term_ui as ui
import ./app { App }
import ./crossings { Crossing }
import ./grid { spell }
import ./keys
import ./looks {
  count_cell, grids_text, min_table_rows, number_column, rows_around_table, word_column,
}
import ./puzzle { EntryId }
import ./round { Answer, Round }
import ./ruling_keys

// More crossings than this are scrolled, to leave room for the grids.
const max_crossing_rows = 8

pub fn show(round: Round, rulings_path: Path?, edit state: App) {
  answer = state.opened_answer(round)
  rows = crossings.of_answer(round, state.entry, answer)
  looks.below_clue(round, state.entry, 1 + 2 * min_table_rows, () => {
    answer_label(round, state.entry, answer)
    ui.with_size((_, height) => {
      // On a short screen, the two tables share what room there is. If a long message leaves too
      // little for both, the grids come first.
      max_rows = (height / 2 - rows_around_table).clamp(1, max_crossing_rows)
      ui.column(height: :at_most(max(height - min_table_rows, 0)), () => {
        crossing_table(round, rows, max_rows, edit state.crossing_row)
      })

      grid_table(round, state.entry, answer, edit state.grid_row)
    })
  })

  ruling_keys.answer_controls(round, rulings_path, edit state)
  ui.autofocus("grids")

  is_on_grids = ui.has_focus("grids")
  if is_on_grids and keys.is_open_pressed("grid") {
    state.open_grid(round, answer.attempts.map(attempt => attempt.contestant), state.entry)
  }

  // Tab would move the focus anyway, but this puts it in the line of help.
  other_table = if is_on_grids { "crossings" } else { "grids" }
  if not rows.is_empty() and ui.is_pressed(:tab, help: other_table) { ui.focus(other_table) }
}

fn answer_label(round: Round, id: EntryId, answer: Answer) {
  word = spell(answer.word)
  grids = grids_text(answer.attempts.size)
  if answer.errors.is_perfect() {
    ui.label("{word} is correct, and is in {grids}.")
  } else {
    ui.label("{word} for {spell(round.puzzle.solution_to(id))}, in {grids}.")
  }
}

fn crossing_table(round: Round, rows: [Crossing], max_rows: Size, edit selected: Size) {
  if rows.is_empty() { return ui.label("It changes no crossing word.") }

  ui.panel("What it did to the crossing words", () => {
    columns = [
      number_column("Entry"),
      word_column("Solution"),
      word_column("Became"),
      number_column("Grids"),
      word_column("Listed"),
      ui.TableColumn { title: "Clue" },
    ]
    height: ui.Length = :fixed(min(rows.size, max_rows) + 1)
    selected = ui.table_list(
      "crossings",
      columns,
      rows.size,
      selected,
      height: height,
      (row, column) => { crossing_cell(round, rows[row], column) },
    )
  })
}

fn crossing_cell(round: Round, crossing: Crossing, column: Size) {
  solution = round.puzzle.solution_to(crossing.entry)
  match column {
    0 => ui.label(round.puzzle.entries[crossing.entry].label(), align: :right)
    1 => ui.label(spell(solution))
    2 => looks.marked_word(solution, crossing.word)
    3 => count_cell(crossing.grid_count, looks.plain)
    4 if round.words.has(crossing.word) => ui.label("yes", style: looks.defensible)
    4 => ui.label("no", style: looks.muted)
    else => ui.label(round.clues[crossing.entry])
  }
}

fn grid_table(round: Round, id: EntryId, answer: Answer, edit selected: Size) {
  ui.panel("Grids that have it, and all the squares that each missed", () => {
    columns = [
      ui.TableColumn { title: "Contestant", width: :at_most(24) },
      number_column("Wrong"),
      number_column("Blank"),
      ui.TableColumn { title: "Verdict" },
    ]
    selected = ui.table_list("grids", columns, answer.attempts.size, selected, (row, column) => {
      attempt = answer.attempts[row]
      contestant = round.contestants[attempt.contestant]
      match column {
        0 => ui.label(contestant.name)
        1 => count_cell(contestant.errors.wrong, looks.wrong)
        2 => count_cell(contestant.errors.blank, looks.blank)
        else => ui.styled_text(
          [looks.verdict_run(round, contestant.grid, id, attempt.verdict)],
          wraps: false,
        )
      }
    })
  })
}
