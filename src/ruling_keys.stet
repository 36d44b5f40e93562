// The keys that make a ruling, on whichever page they're pressed.
import unicode
import extra/term_ui as ui
import ./alternative { Alternative }
import ./app { App }
import ./looks
import ./round { Round }
import ./rulings { Ruling, Rulings }
import ./rulings_file

pub fn pressed(is_in_help: Bool) -> Ruling? {
  help = if is_in_help { ["accept", "reject", "undo"] } else { ["", "", ""] }
  if ui.is_pressed(:char('a'), help: help[0]) { return :accepted }
  if ui.is_pressed(:char('r'), help: help[1]) { return :rejected }
  if ui.is_pressed(:char('u'), help: help[2]) { return :undecided }
  none
}

// Shows the selected answer's ruling, and lets the judge change it. The keys are named in its row,
// since the line of help has no room for them on a narrow screen.
pub fn answer_controls(round: Round, rulings_path: Path?, edit state: App) {
  answer = state.opened_answer(round)
  if state.notice is some(notice) { ui.text(notice, style: looks.warning) }
  ui.row(gap: 1, () => {
    looks.key_names([('a', "accept"), ('r', "reject"), ('u', "undo")])
    if state.ruling_on(round, answer) is some(shown) {
      ui.label("  Ruling:")
      looks.ruling_label(shown)
    }
  })

  ruling = pressed(is_in_help: false) else return
  if alternative.of_word(round.puzzle, state.entry, answer.word) is some(heard) {
    rule(round, rulings_path, heard, ruling, edit state)
  } else if answer.errors.blank > 0 {
    state.notice = "It has no wrong letter to rule on, and a blank can't be forgiven."
  }
}

pub fn rule(
  round: Round,
  rulings_path: Path?,
  alternative: Alternative,
  ruling: Ruling,
  edit state: App,
) {
  // **What the judge asked for is recorded in the file, or else there's a message.**
  claim if rulings_path is not none and state.notice is none {
    rulings_file.record(_, _, _, alternative, ruling) returned _
  }

  // **No other ruling that the screen had is dropped or changed without a message.**
  claim every other: Alternative {
    had = (old state).rulings.on(other)
    if other != alternative and had is not :undecided and state.notice is none {
      state.rulings.on(other) == had
    }
  }

  path = rulings_path else {
    // With no file, there's never anything to undo.
    if ruling is not :undecided {
      state.notice = "To make a ruling, a rulings file has to be named after the word list."
    }

    return
  }

  saved = rulings_file.record(
    path, round.puzzle, state.rulings, alternative, ruling,
  ) catch problem {
    state.notice = "The ruling can't be saved, so it wasn't made. {problem.message}."
    return
  }

  changed = state.rulings.changed_in(saved).filter(other => other != alternative)
  state.notice = changes_notice(round, state.rulings, changed)
  state.rulings = saved
}

// An alternative may change every entry, and a small screen has no room to name them all.
const max_title_columns = 120

fn changes_notice(round: Round, shown: Rulings, changed: [Alternative]) -> Text? {
  first = try changed.first()
  title = unicode.truncate(first.title(round.puzzle), max_title_columns)
  "{changed.size.with_noun("ruling has", "rulings have")} changed in the file. "
    + "{title} was {shown.on(first).name}."
}
