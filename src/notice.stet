// The message that a, r or u leaves on the screen: what it says, and how long it lasts.
//
// It lasts until the judge moves on from its subject, or until one of those keys replaces it. No
// other module changes `App.notice`.
import unicode
import extra/term_ui as ui
import ./alternative { Alternative }
import ./app { App, Page }
import ./looks
import ./problem { Problem }
import ./puzzle { Puzzle }
import ./rulings { Ruling }

// What came of pressing a, r or u.
pub type Outcome =
  | saved
  | saved_but_others_changed(count: Size, oldest: Alternative, was: Ruling)
  | not_saved(Problem)
  | no_file_to_rule_in
  | no_file_to_undo_in
  | only_blanks

// An alternative may change every entry, and a small screen has no room to name them all.
const max_title_columns = 120

pub fn report(puzzle: Puzzle, outcome: Outcome, edit state: App) {
  state.notice = match outcome {
    :saved => none
    :saved_but_others_changed(count, oldest, was) =>
      "{count.with_noun("ruling has", "rulings have")} changed in the file. "
        + "{unicode.truncate(oldest.title(puzzle), max_title_columns)} was {was.name}."
    :not_saved(problem) => "The ruling can't be saved, so it wasn't made. {problem.message}."
    :no_file_to_rule_in => "To make a ruling, a rulings file has to be named after the word list."
    // There's nothing to undo, so there's nothing new to say. Here alone the pages differ: at a
    // hearing any ruling key clears the old message, but on an answer only one that succeeds does.
    :no_file_to_undo_in => if state.page is :hearings { none } else { state.notice }
    :only_blanks => "It has no wrong letter to rule on, and a blank can't be forgiven."
  }
}

// Runs a page, and clears the message if that takes the judge to another subject. That happens even
// if the key was typed ahead, so that the message was never drawn.
pub fn until_judge_moves_on(edit state: App, run_page: fn(edit App)) {
  before = subject_on(state.page, state)
  run_page(edit state)
  if subject_on(state.page, state) != before { state.notice = none }
}

type Subject = answer_in_list(Size) | opened_answer | hearing(Size)

fn subject_on(page: Page, state: App) -> Subject? {
  match page {
    :answers => :answer_in_list(state.answer)
    :crossings => :opened_answer
    :hearings => :hearing(state.hearing_row)
    // A hearing's contestants and their grids don't draw its message, but it's there on return.
    :roster => subject_on(state.opener_of(page), state)
    :grid => if state.opener_of(page) is :roster { subject_on(:roster, state) } else { none }
    :entries => none
  }
}

pub fn show(state: App) {
  if state.notice is some(message) { ui.text(message, style: looks.warning) }
}
