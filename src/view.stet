// The frame around the pages, and the keys that work on all of them.
import extra/term_ui as ui
import ./answers_page
import ./app { App, Page }
import ./crossings_page
import ./entries_page
import ./grid { spell }
import ./grid_page
import ./hearings_page
import ./keys
import ./looks
import ./notice
import ./roster_page
import ./round { Round }

pub fn show(round_name: Str, round: Round, rulings_path: Path?, edit state: App) {
  ui.label(trail(round_name, round, state, state.page), style: looks.heading)
  notice.until_judge_moves_on(edit state, (edit current) => {
    show_page(round, rulings_path, edit current)
  })

  ui.key_help()
}

// Draws the open page, and handles its keys.
fn show_page(round: Round, rulings_path: Path?, edit state: App) {
  match state.page {
    :entries => entries_page.show(round, edit state)
    :answers => answers_page.show(round, rulings_path, edit state)
    :crossings => crossings_page.show(round, rulings_path, edit state)
    :grid => grid_page.show(round, edit state)
    :hearings => hearings_page.show(round, rulings_path, edit state)
    :roster => roster_page.show(round, edit state)
  }

  if not state.is_typing_query {
    if state.page is not :entries and keys.is_back_pressed() { state.go_back() }
    if ui.is_pressed(:char('q'), help: "quit") { ui.quit() }
  }
}

// Names what was opened on the way to this page.
fn trail(round_name: Str, round: Round, state: App, page: Page) -> Text {
  step: Text = match page {
    :entries => return round_name
    :answers => round.puzzle.entries[state.entry].title()
    :crossings => spell(state.opened_answer(round).word)
    :grid => state.opened_contestant(round).name
    :hearings => "Hearings"
    :roster => state.roster.alternative?.title(round.puzzle) else "Contestants"
  }

  "{trail(round_name, round, state, state.opener_of(page))} › {step}"
}
