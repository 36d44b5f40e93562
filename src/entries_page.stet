// The first page: the puzzle's entries, and how many grids missed each.
import extra/term_ui as ui
import ./app { App }
import ./filter_bar
import ./grid { spell }
import ./keys
import ./listing { Listing }
import ./looks { count_cell, grids_text, number_column }
import ./puzzle { EntryId }
import ./round { Round }

pub fn show(round: Round, edit state: App) {
  perfect = round.perfect_count()
  totals = looks.errors_text(round.total_errors())
  ui.label("{grids_text(round.contestants.size)}, {perfect} perfect. In all: {totals}.")

  filter_bar.show(
    edit state.listing,
    "words of a clue or a solution, 17A, across or down",
    edit state.is_typing_query,
    edit state.entry_row,
    listing_keys,
  )
  entry_list(round, edit state)
  if not state.is_typing_query { judging_keys(round, edit state) }
}

fn listing_keys(edit listing: Listing) {
  if ui.is_pressed(:char('d'), help: "defensible") {
    listing.is_defensible_only = not listing.is_defensible_only
  }

  if ui.is_pressed(:char('s'), help: "sort") { listing.order = listing.order.next() }
}

fn entry_list(round: Round, edit state: App) {
  ids = state.listing.entries(round)
  shown = "{ids.size} of {round.puzzle.entries.size.with_noun("entry", "entries")}"
  title = "Grids that missed each entry: {shown}, {state.listing.order.title}"
  if ids.is_empty() {
    return ui.panel(title, height: :fill, () => ui.label("No entry matches."))
  }

  ui.panel(title, () => entry_table(round, ids, state.is_typing_query, edit state.entry_row))
  id = ids[state.entry_row]
  preview(round, id)
  if not state.is_typing_query and keys.is_open_pressed("answers") { state.open_entry(round, id) }
}

// These have a row of their own, since the line of help has no room for them on a narrow screen.
fn judging_keys(round: Round, edit state: App) {
  looks.key_names([('h', "hearings"), ('c', "contestants")])
  if ui.is_pressed(:char('h')) { state.open_hearings(round) }
  if ui.is_pressed(:char('c')) { state.open_roster(round, none) }
}

// While a filter is typed, the table leaves it the focus, or Enter couldn't reach it.
fn entry_table(round: Round, ids: [EntryId], is_typing_query: Bool, edit selected: Size) {
  columns = [
    number_column("Entry"),
    ui.TableColumn { title: "Solution", width: :at_most(21) },
    ui.TableColumn { title: "Clue" },
    number_column("Missed"),
    number_column("Wrong"),
    number_column("Blank"),
    number_column("Defensible"),
  ]
  selected = ui.table_list(
    "entries",
    columns,
    ids.size,
    selected,
    takes_focus: not is_typing_query,
    (row, column) => entry_cell(round, ids[row], column),
  )
}

fn entry_cell(round: Round, id: EntryId, column: Size) {
  report = round.reports[id]
  match column {
    0 => ui.label(round.puzzle.entries[id].label(), align: :right)
    1 => ui.label(spell(round.puzzle.solution_to(id)))
    2 => ui.label(round.clues[id])
    3 => count_cell(report.missed, looks.heading)
    4 => count_cell(report.wrong, looks.wrong)
    5 => count_cell(report.blank, looks.blank)
    else => count_cell(report.defensible, looks.defensible)
  }
}

fn preview(round: Round, id: EntryId) {
  ui.label("{round.puzzle.entries[id].title()}: {round.clues[id]}")
  report = round.reports[id]
  if report.commonest_wrong_answer() is some(index) {
    commonest = report.answers[index]
    ui.label(
      "Commonest wrong answer: {spell(commonest.word)}, in {grids_text(commonest.attempts.size)}"
    )
  } else {
    ui.label("Nobody wrote a wrong letter here.")
  }
}
