// The first page: the puzzle's entries, and how many grids missed each.
import extra/term_ui as ui
import ./app { App }
import ./grid { spell }
import ./looks { count_cell, grids_text, number_column }
import ./puzzle { EntryId }
import ./round { Round }

pub fn show(round: Round, edit state: App) {
  perfect = round.contestants.count(contestant => contestant.errors.is_perfect())
  totals = looks.errors_text(round.total_errors())
  ui.label("{grids_text(round.contestants.size)}, {perfect} perfect. In all: {totals}.")

  ids = app.listed_entries(round)
  ui.panel("Grids that missed each entry", () => {
    columns = [
      number_column("Entry"),
      ui.TableColumn { title: "Solution", width: :at_most(21) },
      ui.TableColumn { title: "Clue" },
      number_column("Missed"),
      number_column("Wrong"),
      number_column("Blank"),
      number_column("Defensible"),
    ]
    state.entry_row = ui.table_list(
      "entries",
      columns,
      ids.size,
      state.entry_row,
      (row, column) => { entry_cell(round, ids[row], column) },
    )
  })

  if ids.get(state.entry_row) is some(id) { preview(round, id) }
}

fn entry_cell(round: Round, id: EntryId, column: Size) {
  entry = round.puzzle.entries[id]
  report = round.reports[id]
  match column {
    0 => ui.label(entry.label(), align: :right)
    1 => ui.label(spell(entry.word_in(round.puzzle.solution)))
    2 => ui.label(round.clues[id])
    3 => count_cell(report.missed, looks.heading)
    4 => count_cell(report.wrong, looks.wrong)
    5 => count_cell(report.blank, looks.blank)
    else => count_cell(report.defensible, looks.defensible)
  }
}

fn preview(round: Round, id: EntryId) {
  ui.label("{round.puzzle.entries[id].title()}: {round.clues[id]}")
  answers = round.reports[id].answers
  if answers.first_where(answer => answer.errors.wrong > 0) is some(commonest) {
    ui.label(
      "Commonest wrong answer: {spell(commonest.word)}, in {grids_text(commonest.attempts.size)}"
    )
  } else {
    ui.label("Nobody wrote a wrong letter here.")
  }
}
