// Makes a ruling, in the rulings file and on the screen, whichever page it's asked for on.
import unicode
import ./alternative { Alternative }
import ./app { App }
import ./round { Round }
import ./rulings { Ruling, Rulings }
import ./rulings_file

pub fn rule(
  round: Round,
  rulings_path: Path?,
  alternative: Alternative,
  ruling: Ruling,
  edit state: App,
) {
  // **What the judge asked for is recorded in the file, or else there's a message.**
  claim if rulings_path is not none and state.notice is none {
    rulings_file.record(_, _, _, alternative, ruling) returned _
  }

  // **No other ruling that the screen had is dropped or changed without a message.**
  claim every other: Alternative {
    had = (old state).rulings.on(other)
    if other != alternative and had is not :undecided and state.notice is none {
      state.rulings.on(other) == had
    }
  }

  path = rulings_path else {
    // With no file, there's never anything to undo.
    if ruling is not :undecided {
      state.notice = "To make a ruling, a rulings file has to be named after the word list."
    }

    return
  }

  saved = rulings_file.record(
    path, round.puzzle, state.rulings, alternative, ruling,
  ) catch problem {
    state.notice = "The ruling can't be saved, so it wasn't made. {problem.message}."
    return
  }

  changed = state.rulings.changed_in(saved).filter(other => other != alternative)
  state.notice = changes_notice(round, state.rulings, changed)
  state.rulings = saved
}

// An alternative may change every entry, and a small screen has no room to name them all.
const max_title_columns = 120

fn changes_notice(round: Round, shown: Rulings, changed: [Alternative]) -> Text? {
  first = try changed.first()
  title = unicode.truncate(first.title(round.puzzle), max_title_columns)
  "{changed.size.with_noun("ruling has", "rulings have")} changed in the file. "
    + "{title} was {shown.on(first).name}."
}
