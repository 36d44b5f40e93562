// The alternatives, and the judges' ruling on each.
import extra/term_ui as ui
import ./app { App }
import ./hearings { Hearing }
import ./keys
import ./looks { number_column, word_column }
import ./round { Round }
import ./ruling_keys
import ./rulings { Rulings }

// A row may have no room for all of an alternative's words, so they can be scrolled below the
// table.
const detail_rows = 2

pub fn show(round: Round, rulings_path: Path?, edit state: App) {
  title = "Hearings: {state.hearings.size.with_noun("alternative", "alternatives")}"
  if state.hearings.is_empty() {
    return ui.panel(title, height: :fill, () => ui.label("No entry has a wrong letter."))
  }

  ui.panel(title, () => hearing_table(round, state.rulings, state.hearings, edit state.hearing_row))

  selected = copy state.hearings[state.hearing_row].alternative
  ui.scroll("words of {state.hearing_row}", height: :fixed(detail_rows), () => {
    ui.text(selected.title(round.puzzle))
  })

  ruling_keys.hearing_controls(round, rulings_path, selected, edit state)
  ui.autofocus("hearings")
  if keys.is_open_pressed("grids") { state.open_roster(round, selected) }
}

fn hearing_table(round: Round, rulings: Rulings, rows: [Hearing], edit selected: Size) {
  columns = [
    ui.TableColumn { title: "Words" },
    word_column("Listed"),
    number_column("Grids"),
    word_column("Ruling"),
  ]
  selected = ui.table_list("hearings", columns, rows.size, selected, (row, column) => {
    hearing = rows[row]
    match column {
      0 => ui.label(hearing.alternative.title(round.puzzle))
      1 if hearing.are_words_listed => ui.label("yes", style: looks.defensible)
      1 => ui.label("no", style: looks.muted)
      2 => ui.label("{hearing.grid_count}", align: :right)
      else => looks.ruling_label(rulings.on(hearing.alternative))
    }
  })
}
