// The keys that move between pages, and those that type a filter.
import extra/term_ui as ui

pub fn is_open_pressed(help: Str) -> Bool {
  ui.is_pressed(:enter, help: help) or ui.is_pressed(:right)
}

pub fn is_back_pressed() -> Bool {
  ui.is_pressed(:escape, help: "back") or ui.is_pressed(:left) or ui.is_pressed(:backspace)
}

// Returns whether the filter is still being typed. Enter keeps it, and Escape clears it.
pub fn query_input(edit query: Text, placeholder: Str) -> Bool {
  var is_typing = true
  ui.row(gap: 1, () => {
    ui.label("Filter:")
    if ui.text_input("query", edit query, placeholder: placeholder) { is_typing = false }
  })

  ui.autofocus("query")
  if ui.is_pressed(:escape, help: "clear") { (query, is_typing) = ("", false) }
  is_typing
}
