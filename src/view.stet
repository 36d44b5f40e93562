// The frame around the pages, and the keys that work on all of them.
import extra/term_ui as ui
import ./app { App }
import ./entries_page
import ./looks
import ./round { Round }

pub fn show(round_name: Str, round: Round, edit state: App) {
  ui.label(round_name, style: looks.heading)
  entries_page.show(round, edit state)
  if ui.is_pressed(:char('q'), help: "quit") { ui.quit() }
  ui.key_help()
}
