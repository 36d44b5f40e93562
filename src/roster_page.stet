// All the contestants, or those who have one alternative, with their figures after the rulings.
import extra/term_ui as ui
import ./app { App }
import ./filter_bar
import ./keys
import ./looks { count_cell, number_column, word_column }
import ./roster { Roster, Standing }
import ./round { Round }

pub fn show(round: Round, edit state: App) {
  ui.text(totals_text(state.roster))

  filter_bar.show(
    edit state.name_query,
    "any part of a name",
    edit state.is_typing_query,
    edit state.grid_row,
    page_keys: _ => {},
  )

  rows = state.roster_rows(round)
  whom = if state.roster.alternative is none { "Contestants" } else { "Contestants who have it" }
  title = "{whom}, after the rulings: {rows.size} of {state.roster.standings.size}"
  if rows.is_empty() {
    reason = if state.roster.standings.is_empty() { "No grid has it." } else { "No name matches." }
    return ui.panel(title, height: :fill, () => ui.label(reason))
  }

  ui.panel(title, () => standing_table(round, rows, state.is_typing_query, edit state.grid_row))
  if not state.is_typing_query and keys.is_open_pressed("grid") {
    first_entry = state.roster.alternative.map(heard => heard.entries(round.puzzle)[0])
    state.open_grid(round, rows.map(standing => standing.contestant), first_entry)
  }
}

fn totals_text(listed: Roster) -> Text {
  total = listed.total()
  "In all: {total.wrong.with_commas()} wrong, {total.blank.with_commas()} blank, "
    + "{total.forgiven.with_commas()} forgiven, {listed.perfect_count().with_commas()} perfect."
}

// While a filter is typed, the table leaves it the focus, or Enter couldn't reach it.
fn standing_table(round: Round, rows: [Standing], is_typing_query: Bool, edit selected: Size) {
  columns = [
    ui.TableColumn { title: "Contestant" },
    number_column("Wrong"),
    number_column("Blank"),
    number_column("Forgiven"),
    word_column("Perfect"),
  ]
  selected = ui.table_list(
    "contestants",
    columns,
    rows.size,
    selected,
    takes_focus: not is_typing_query,
    (row, column) => standing_cell(round, rows[row], column),
  )
}

fn standing_cell(round: Round, standing: Standing, column: Size) {
  match column {
    0 => ui.label(round.contestants[standing.contestant].name)
    1 => count_cell(standing.score.wrong, looks.wrong)
    2 => count_cell(standing.score.blank, looks.blank)
    3 => count_cell(standing.score.forgiven, looks.forgiven)
    4 if standing.score.is_perfect() => ui.label("yes", style: looks.heading)
    else => ui.label("no", style: looks.muted)
  }
}
