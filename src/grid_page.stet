// One contestant's grid, and every entry that they missed.
import extra/term_ui as ui
import extra/tui { Run }
import ./app { App }
import ./board
import ./grid { Grid, spell }
import ./looks
import ./puzzle { EntryId }
import ./round { Round }
import ./scoring
import ./verdict { judge }

// The grid is scrolled before the list beside it is made narrower than this.
const min_list_width = 30

// Longer details are scrolled, since a large alternative would leave no room for the list.
const detail_rows = 6

pub fn show(round: Round, edit state: App) {
  contestant = state.opened_contestant(round)
  (place, count) = (state.grid_row, state.grid_list.contestants.size)
  errors = looks.errors_text(contestant.errors)
  ui.label("{contestant.name}: {errors}. Grid {place + 1} of {count}.")
  forgiven = scoring.forgiven_squares(round.puzzle, state.rulings, contestant.grid)

  ui.with_size((columns, _) => ui.row(height: :fill, gap: 1, () => {
    width = min(board.width_of(contestant.grid), max(columns - min_list_width, columns / 2))
    ui.canvas(width: :fixed(width), (edit frame) => {
      entry = round.puzzle.entries[state.picked_entry]
      board.draw(edit frame, round.puzzle.solution, contestant.grid, entry, forgiven)
    })

    ui.column(width: :fill, () => {
      if not forgiven.is_empty() {
        ui.label("{forgiven.size.with_noun("square", "squares")} forgiven", style: looks.forgiven)
      }

      entry_table(round, contestant.grid, state.grid_entries(round), edit state.picked_entry)
      details(round, contestant.grid, state.picked_entry)
    })
  }))

  ui.autofocus("missed")
  if place + 1 < count and ui.is_pressed(:char('n'), help: "next grid") {
    state.step_to(round, place + 1)
  }

  if place > 0 and ui.is_pressed(:char('p'), help: "previous grid") {
    state.step_to(round, place - 1)
  }
}

fn entry_table(round: Round, grid: Grid, ids: [EntryId], edit picked: EntryId) {
  picked_row = ids.find(picked) else panic("only a listed entry is ever picked")

  ui.panel("Entries", () => {
    columns = [
      looks.number_column("Entry"),
      looks.word_column("Written"),
      ui.TableColumn { title: "Verdict" },
    ]
    selected = ui.table_list("missed", columns, ids.size, picked_row, (row, column) => {
      id = ids[row]
      entry = round.puzzle.entries[id]
      match column {
        0 => ui.label(entry.label(), align: :right)
        1 => looks.marked_word(round.puzzle.solution_to(id), entry.word_in(grid))
        else => ui.styled_text([verdict_on(round, grid, id)], wraps: false)
      }
    })

    picked = ids[selected]
  })
}

fn details(round: Round, grid: Grid, id: EntryId) {
  ui.scroll("details of {id}", height: :fixed(detail_rows), () => {
    looks.clue(round, id)
    ui.text("Solution: {spell(round.puzzle.solution_to(id))}")
    ui.styled_text([verdict_on(round, grid, id)])
  })
}

fn verdict_on(round: Round, grid: Grid, id: EntryId) -> Run {
  looks.verdict_run(round, grid, id, judge(round.puzzle, round.words, grid, id))
}
