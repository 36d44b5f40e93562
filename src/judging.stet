// Makes a ruling, in the rulings file and on the screen, whichever page it's asked for on.
import ./alternative { Alternative }
import ./app { App }
import ./notice { Outcome }
import ./puzzle { Puzzle }
import ./round { Round }
import ./rulings { Ruling, Rulings }
import ./rulings_file

pub fn rule(
  round: Round,
  rulings_path: Path?,
  alternative: Alternative,
  ruling: Ruling,
  edit state: App,
) {
  // **What the judge asked for is recorded in the file, or else there's a message.**
  claim if rulings_path is not none and state.notice is none {
    rulings_file.record(_, _, _, alternative, ruling) returned _
  }

  // **No other ruling that the screen had is dropped or changed without a message.**
  claim every other: Alternative {
    had = (old state).rulings.on(other)
    if other != alternative and had is not :undecided and state.notice is none {
      state.rulings.on(other) == had
    }
  }

  outcome: Outcome = if rulings_path is some(path) {
    save(round.puzzle, path, alternative, ruling, edit state.rulings)
  } else if ruling is :undecided {
    :no_file_to_undo_in
  } else {
    :no_file_to_rule_in
  }

  notice.report(round.puzzle, outcome, edit state)
}

// If the save succeeds, `shown` becomes all that the file has.
fn save(
  puzzle: Puzzle,
  path: Path,
  alternative: Alternative,
  ruling: Ruling,
  edit shown: Rulings,
) -> Outcome {
  saved = rulings_file.record(path, puzzle, shown, alternative, ruling) catch problem {
    return :not_saved(problem)
  }

  changed = shown.changed_in(saved).filter(other => other != alternative)
  earlier = replace(edit shown, saved)
  oldest = changed.first() else return :saved
  :saved_but_others_changed(changed.size, oldest, earlier.on(oldest))
}
