// The keys that make a ruling, and what each page shows of them.
import extra/term_ui as ui
import ./alternative { Alternative }
import ./app { App }
import ./judging
import ./looks
import ./notice
import ./round { Round }
import ./rulings { Ruling }

table RulingKey | char: Char | ruling: Ruling {
  accept        | 'a'        | :accepted
  reject        | 'r'        | :rejected
  undo          | 'u'        | :undecided
}

// Lets the judge rule on the selected alternative, whose ruling is in its row of the table. The
// keys are named in the line of help.
pub fn hearing_controls(round: Round, rulings_path: Path?, heard: Alternative, edit state: App) {
  notice.show(state)
  pressed =
    RulingKey.all.first_where(key => ui.is_pressed(:char(key.char), help: key.name)) else return
  judging.rule(round, rulings_path, heard, pressed.ruling, edit state)
}

// Shows the selected answer's ruling, and lets the judge change it. The keys are named in its row,
// since the line of help has no room for them on a narrow screen.
pub fn answer_controls(round: Round, rulings_path: Path?, edit state: App) {
  answer = state.opened_answer(round)
  notice.show(state)
  ui.row(gap: 1, () => {
    looks.key_names(RulingKey.all.map(key => (key.char, key.name)))
    if state.ruling_on(round, answer) is some(shown) {
      ui.label("  Ruling:")
      looks.ruling_label(shown)
    }
  })

  pressed = RulingKey.all.first_where(key => ui.is_pressed(:char(key.char))) else return
  if alternative.of_word(round.puzzle, state.entry, answer.word) is some(heard) {
    judging.rule(round, rulings_path, heard, pressed.ruling, edit state)
  } else if answer.errors.blank > 0 {
    notice.report(round.puzzle, :only_blanks, edit state)
  }
}
