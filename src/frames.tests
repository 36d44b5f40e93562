// Reads back what was drawn, for the tests. All of its text has single spaces.
import extra/term_ui as ui
import extra/tui { Frame, Style }

fn single_spaced(text: Str) -> Text { text.words().list().join(" ") }

// Returns the lines that have text, with no borders.
pub fn lines_of(frame: Frame) -> List<Text> {
  frame.text()
    .lines()
    .map(line => line.chars.map(char => if char is '─'..='╿' { " " } else { "{char}" }).join(""))
    .map(line => single_spaced(line))
    .filter(line => not line.is_empty())
}

pub fn selected_row(frame: Frame) -> Text { single_spaced(ui.highlighted_text(frame)) }

// Returns the text that's drawn in such a style, in reading order.
pub fn text_in_style(frame: Frame, matches: fn(Style) -> Bool) -> Text {
  runs = frame.runs().flat_map(row => row).filter(run => matches(run.style))
  single_spaced(runs.map(run => run.text).join(" "))
}

// Returns the rows of the table in the panel that has this title.
pub fn table_in(frame: Frame, title: Str) -> List<Text> {
  lines = frame.text().lines().map(line => "{line}")
  top = lines.find_where(line => line.contains("╭ {title}")) else return []
  var rows = List<Text>()
  for line in lines[top + 2..] {
    without_scroll_bar = line.replace("┃", " ")
    inside = without_scroll_bar.split_text("│").get(1) else break
    if not inside.is_blank() { rows.push(single_spaced(inside)) }
  }

  rows
}
