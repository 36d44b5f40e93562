// The keys that move between pages.
import extra/term_ui as ui

pub fn is_open_pressed(help: Str) -> Bool {
  ui.is_pressed(:enter, help: help) or ui.is_pressed(:right)
}

pub fn is_back_pressed() -> Bool {
  ui.is_pressed(:escape, help: "back") or ui.is_pressed(:left) or ui.is_pressed(:backspace)
}
