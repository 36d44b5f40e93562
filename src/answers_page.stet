// The answers that were given to one clue, by frequency.
import extra/term_ui as ui
import ./app { App }
import ./grid { spell }
import ./keys
import ./looks { count_cell, number_column }
import ./round { Answer, Round }
import ./ruling_keys

// What the table needs beside its words, for its full headings and the longest verdict.
const full_width_beside_words = 69

pub fn show(round: Round, rulings_path: Path?, edit state: App) {
  looks.below_clue(round, state.entry, 1 + looks.min_table_rows, () => {
    ui.label("Solution: {spell(round.puzzle.solution_to(state.entry))}")
    ui.with_size((width, _) => {
      ui.panel("Answers given", () => { state.answer = answer_table(round, state, width) })
    })
  })

  ruling_keys.answer_controls(round, rulings_path, edit state)
  if keys.is_open_pressed("crossings and grids") { state.open_answer() }
}

// Returns the selected row.
fn answer_table(round: Round, state: App, width: Size) -> Size {
  solution = round.puzzle.solution_to(state.entry)
  answers = round.reports[state.entry].answers
  has_room = width >= max(solution.size, "Answer".size) + full_width_beside_words
  columns = [
    looks.word_column("Answer"),
    number_column("Grids"),
    number_column(if has_room { "Wrong squares" } else { "Wrong" }),
    number_column(if has_room { "Blanks" } else { "Blank" }),
    ui.TableColumn { title: "Verdict" },
    looks.word_column("Ruling"),
  ]
  ui.table_list("answers", columns, answers.size, state.answer, (row, column) => {
    answer = answers[row]
    match column {
      0 => looks.marked_word(solution, answer.word)
      1 => count_cell(answer.attempts.size, looks.heading)
      2 => count_cell(answer.errors.wrong, looks.wrong)
      3 => count_cell(answer.errors.blank, looks.blank)
      4 => verdict_label(round, answer)
      else => if state.ruling_on(round, answer) is some(ruling) { looks.ruling_label(ruling) }
    }
  })
}

fn verdict_label(round: Round, answer: Answer) {
  if answer.errors.is_perfect() {
    ui.label("correct")
  } else if answer.defensible_count > 0 {
    ui.label(
      "defensible in {answer.defensible_count} of {answer.attempts.size}",
      style: looks.defensible,
    )
  } else if answer.errors.blank > 0 {
    ui.label("unfinished", style: looks.muted)
  } else if round.words.has(answer.word) {
    ui.label("a word, but a crossing fails", style: looks.muted)
  } else {
    ui.label("not in the list", style: looks.muted)
  }
}
