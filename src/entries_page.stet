// The first page: the puzzle's entries, and how many grids missed each.
import extra/term_ui as ui
import ./app { App }
import ./grid { spell }
import ./keys
import ./looks { count_cell, grids_text, number_column }
import ./puzzle { EntryId }
import ./round { Round }

pub fn show(round: Round, edit state: App) {
  perfect = round.contestants.count(contestant => contestant.errors.is_perfect())
  totals = looks.errors_text(round.total_errors())
  ui.label("{grids_text(round.contestants.size)}, {perfect} perfect. In all: {totals}.")

  ids = app.listed_entries(round)
  ui.panel("Grids that missed each entry", () => {
    columns = [
      number_column("Entry"),
      ui.TableColumn { title: "Solution", width: :at_most(21) },
      ui.TableColumn { title: "Clue" },
      number_column("Missed"),
      number_column("Wrong"),
      number_column("Blank"),
      number_column("Defensible"),
    ]
    state.entry_row = ui.table_list(
      "entries",
      columns,
      ids.size,
      state.entry_row,
      (row, column) => { entry_cell(round, ids[row], column) },
    )
  })

  id = ids.get(state.entry_row) else return
  preview(round, id)
  if keys.is_open_pressed("answers") { state.open_entry(round, id) }
}

fn entry_cell(round: Round, id: EntryId, column: Size) {
  report = round.reports[id]
  match column {
    0 => ui.label(round.puzzle.entries[id].label(), align: :right)
    1 => ui.label(spell(round.puzzle.solution_to(id)))
    2 => ui.label(round.clues[id])
    3 => count_cell(report.missed, looks.heading)
    4 => count_cell(report.wrong, looks.wrong)
    5 => count_cell(report.blank, looks.blank)
    else => count_cell(report.defensible, looks.defensible)
  }
}

fn preview(round: Round, id: EntryId) {
  ui.label("{round.puzzle.entries[id].title()}: {round.clues[id]}")
  report = round.reports[id]
  if report.commonest_wrong_answer() is some(index) {
    commonest = report.answers[index]
    ui.label(
      "Commonest wrong answer: {spell(commonest.word)}, in {grids_text(commonest.attempts.size)}"
    )
  } else {
    ui.label("Nobody wrote a wrong letter here.")
  }
}
