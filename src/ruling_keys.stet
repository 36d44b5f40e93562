// The keys that make a ruling, on whichever page they're pressed.
import extra/term_ui as ui
import ./alternative { Alternative }
import ./app { App }
import ./round { Round }
import ./rulings { Ruling }
import ./rulings_file

pub fn pressed() -> Ruling? {
  if ui.is_pressed(:char('a'), help: "accept") { return :accepted }
  if ui.is_pressed(:char('r'), help: "reject") { return :rejected }
  if ui.is_pressed(:char('u'), help: "undo") { return :undecided }
  none
}

pub fn rule(
  round: Round,
  rulings_path: Path?,
  alternative: Alternative,
  ruling: Ruling,
  edit state: App,
) {
  state.notice = none
  if ruling is :undecided and state.rulings.on(alternative) is :undecided { return }

  path = rulings_path else {
    state.notice = "To make a ruling, a rulings file has to be named after the word list."
    return
  }

  state.rulings = rulings_file.record(
    path, round.puzzle, state.rulings, alternative, ruling,
  ) catch problem {
    state.notice = "The ruling can't be saved, so it wasn't made. {problem.message}."
    return
  }
}
