// Runs the pages with no terminal, for the tests. sample.tests runs the whole program instead.
import extra/term_ui as ui
import extra/tui { Frame, Style }
import ./app { App }
import ./fixture { small_round }
import ./frames { lines_of, selected_row, text_in_style }
import ./looks
import ./round { Round }
import ./view

pub const usual_screen = (80, 24)
pub const smallest_screen = (60, 16)
pub const tall_screen = (80, 40)

// The sizes that the pages are meant for.
pub type ScreenColumns = Int where 60 <= it <= 200
pub type ScreenRows = Int where 16 <= it <= 60

// One judge's visit to a round, whose folder is called "final".
pub type Session { round: Round, rulings_path: Path?, pub state: App, pub screen: ui.Session }

pub fn Session.new(
  take round: Round,
  size: (Int, Int),
  take rulings_path: Path? = none,
) -> Session {
  Session { round, rulings_path, state: App {}, screen: ui.Session.new(size, looks.theme) }
}

pub fn Session.draw(edit self) -> Frame {
  @screen.render((edit provider) => with ui.View = edit provider {
    view.show("final", @round, @rulings_path, edit @state)
  })
}

pub fn Session.draw_after(edit self, keys: Str) -> Frame {
  @screen.send_keys(keys)
  @draw()
}

// Draws the screen after each group of keys, and returns the last. No rulings file is named.
pub fn frame_after(round: Round, size: (Int, Int), groups: [Str]) -> Frame {
  var session = Session.new(round, size)
  var frame = session.draw()
  for keys in groups { frame = session.draw_after(keys) }
  frame
}

// These three show the small round on the usual screen.

pub fn screen_after(groups: [Str]) -> List<Text> {
  lines_of(frame_after(small_round(), usual_screen, groups))
}

pub fn selection_after(groups: [Str]) -> Text {
  selected_row(frame_after(small_round(), usual_screen, groups))
}

pub fn styled_after(groups: [Str], matches: fn(Style) -> Bool) -> Text {
  text_in_style(frame_after(small_round(), usual_screen, groups), matches)
}
