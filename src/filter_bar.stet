// The row above a list in which its filter is typed and shown, and the keys for that.
import extra/term_ui as ui
import ./listing { Listing }

// What decides a list's rows. Part of it is a query that the judge types.
pub trait Filter: Equal + Copy {
  edit_query(edit self, change: fn(edit Text))

  // Returns none if nothing is filtered.
  summary(self) -> Text?
  clear_filters(edit self)
}

// The contestants' filter is just its query.
Text is Filter {
  fn edit_query(edit self, change: fn(edit Text)) { change(edit self) }

  fn summary(self) -> Text? {
    if @is_blank() { none } else { self }
  }

  fn clear_filters(edit self) { self = "" }
}

Listing is Filter {
  fn edit_query(edit self, change: fn(edit Text)) { change(edit @query) }

  fn summary(self) -> Text? {
    var parts = List<Text>()
    if not @query.is_blank() { parts.push(@query) }
    if @is_defensible_only { parts.push("(defensible only)") }
    if parts.is_empty() { none } else { parts.join(" ") }
  }

  fn clear_filters(edit self) { self = Listing { order: @order } }
}

// Any change to the filter sends `selected_row` back to the top. That includes one by `page_keys`,
// which is only called while no query is being typed.
pub fn show<F: Filter>(
  edit filter: F,
  placeholder: Str,
  edit is_typing: Bool,
  edit selected_row: Size,
  page_keys: fn(edit F),
) {
  before = copy filter
  if is_typing {
    filter.edit_query((edit query) => { is_typing = query_input(edit query, placeholder) })
  } else {
    if ui.is_pressed(:char('/'), help: "filter") { is_typing = true }
    page_keys(edit filter)
    if filter.summary() is some(summary) {
      ui.label("Filter: {summary}")
      if ui.is_pressed(:escape, help: "show all") { filter.clear_filters() }
    }
  }

  if filter != before { selected_row = 0 }
}

// Returns whether the query is still being typed. Enter keeps it, and Escape clears it.
fn query_input(edit query: Text, placeholder: Str) -> Bool {
  var is_typing = true
  ui.row(gap: 1, () => {
    ui.label("Filter:")
    if ui.text_input("query", edit query, placeholder: placeholder) { is_typing = false }
  })

  ui.autofocus("query")
  if ui.is_pressed(:escape, help: "clear") { (query, is_typing) = ("", false) }
  is_typing
}
