// What holds across the pages: their keys, their colors and how they fit the screen. The tests of
// one page are beside that page.
import system { FakeDisk }
import ./fixture { awkward_grids, round_with, small_round, with_long_clues }
import ./frames { selected_row, table_in }
import ./keyboard { backspace, down, end, enter, escape, left }
import ./session {
  ScreenColumns, ScreenRows, Session, frame_after, screen_after, selection_after, smallest_screen,
  styled_after, usual_screen,
}

// Keys that reach each page, and each filter.
const ways_in: List<Str> = ["", "/", "\r", "\r\r", "\r\r\r", "h", "h\r", "h\r\r", "c", "c/", "c\r"]

// Types the keys, and then makes some of the moves that each screen listens for, other than q.
fn wander(keys: Str, choices: [u8]) -> Session {
  var session = Session.new(small_round(), smallest_screen)
  _ = session.draw_after(keys)
  for choice in choices.first_items(20) {
    events = session.screen.active_events().filter(event => event is not :key(:char('q'), _))
    session.screen.send_event(events[choice % events.size])
    _ = session.draw()
  }

  session
}

fn typed_size(state: App) -> Int { state.listing.query.size + state.name_query.size }

test "keys that are typed ahead all count" {
  expect screen_after(["\r\r{down}\rn"])[0] == "final › 1-Across › CAP › Abe"
}

test "going back from the hearings or a list of contestants returns to the row that opened it" {
  back = each(escape, left, backspace)
  expect selection_after([down, down, each("h", "c"), down, back]).starts_with("5A BEN")
  expect selection_after(["h", down, down, enter, back]).starts_with("1A COT")
}

test "q quits from every page, but not while a filter is typed" {
  typed = each(ways_in)
  var session = Session.new(small_round(), usual_screen)
  _ = session.draw_after("{typed}q")
  expect session.screen.has_quit() == not typed.ends_with("/")
}

test "after any keys or clicks, q either quits or is typed into the filter" (choices: List<u8>) {
  var session = wander(each(ways_in), choices)
  (was_typing, size_before) = (session.state.is_typing_query, typed_size(session.state))
  _ = session.draw_after("q")
  expect session.screen.has_quit() == not was_typing
  expect typed_size(session.state) == size_before + if was_typing { 1 } else { 0 }
}

test "no keys or clicks lead to a page that can't be drawn" (choices: List<u8>) {
  var session = Session.new(small_round(), smallest_screen)
  _ = session.draw_after(each(ways_in))
  for choice in choices.first_items(60) {
    events = session.screen.active_events()
    session.screen.send_event(events[choice % events.size])
    expect session.draw().text().starts_with("final")
    expect session.state.page is :entries | :roster or not session.state.is_typing_query
  }
}

test "no key but a ruling's changes a file" (choices: List<u8>)
    with Fs, Disk, FileInfo, FileControl = FakeDisk.new() {
  var session = Session.new(small_round(), smallest_screen, "rulings.txt")
  _ = session.draw_after(each(ways_in))
  for choice in choices.first_items(20) {
    events = session.screen.active_events()
    event = events[choice % events.size]
    is_ruling = session.state.page is :hearings | :answers | :crossings
      and event is :key(:char('a' | 'r' | 'u'), _)
    changes_before = Fs.changes_tried
    session.screen.send_event(event)
    _ = session.draw()
    expect is_ruling or Fs.changes_tried == changes_before
  }
}

test "a word's wrong letters are red and underlined on each page, and its blanks are yellow" {
  (groups, wrong, blank) = each<(List<Str>, Str, Str)>(
    ([down, enter], "P P X X", "_ 1"),  // PEN, PEX and T_X, and the last one's count of blanks
    ([down, enter, end, enter], "X", "__ __ 4"),  // A__ and __X, and Gus's count of blanks
    ([enter, enter, end, enter], "P P X P X", ""),  // The grid's P, and then CAP, BEX and PEX
  )
  expect styled_after(groups, style => style.color == :red and style.underline) == wrong
  expect styled_after(groups, style => style.color == :yellow) == blank
}

test "only what's defensible or listed is green" {
  (groups, green) = each<(List<Str>, Str)>(
    ([], "2 2"),
    ([enter], "defensible in 2 of 3"),
    ([down, enter], "defensible in 2 of 2"),
    ([enter, enter], "yes defensible: 1A CAP, 3D PEN defensible: 1A CAP, 3D PEN"),
    ([enter, enter, end, enter], ""),
  )
  expect styled_after(groups, style => style.color == :green) == green
}

test "counts of wrong letters are red, and counts of blanks are yellow" {
  (groups, wrong, blank) = each<(List<Str>, Str, Str)>(
    ([], "4 4 2 1", "1 1 1 1 1"),
    ([down, enter], "P 1 P X 2 X 1", "_ 1"),
  )
  expect styled_after(groups, style => style.color == :red) == wrong
  expect styled_after(groups, style => style.color == :yellow) == blank
}

test "in any table, the underlined letters are just the wrong ones" (choices: List<u8>) {
  var session = wander(each(ways_in), choices)
  for row in session.draw().runs() {
    border = row.find_where(run => run.text.contains("│")) else continue
    for run in row[border..] {
      is_wrong_letter = run.style.color == :red and run.text.chars.any(char => char is 'A'..='Z')
      expect run.style.underline == is_wrong_letter
    }
  }
}

test "a long clue leaves room for the answers and the grids" {
  round = with_long_clues(small_round(), 200)
  expect table_in(frame_after(round, usual_screen, [enter]), "Answers given").size == 3
  expect table_in(frame_after(round, usual_screen, [enter, enter]), "Grids that have it").size == 3
}

test "every page can be drawn at any size" (columns: u8, rows: u8) {
  round = small_round()
  size = (Int(columns), Int(rows))
  _ = frame_after(round, size, [enter, enter, enter, down])
  _ = frame_after(round, size, ["h", "a", enter, "/", enter, enter])
}

test "each page shows its selected row and its keys, whatever the clue and the screen" (
  columns: ScreenColumns,
  rows: ScreenRows,
  clue_length: u8,
) {
  round = with_long_clues(round_with(awkward_grids), clue_length)
  for (keys, selected) in [
    ("", "1A CAT"),
    ("\r", "PPP 4"),
    ("\r\r", "No.0 3"),
    ("\r\r\r", "1A PPP"),
    ("ha", "1A PPP"),
    ("h\r", "No.0"),
    ("c/7\r", "No.7"),
    ("c\r", "1A PPP"),
  ] {
    frame = frame_after(round, (columns, rows), ["sss", keys])
    expect selected_row(frame).contains(selected)
    expect frame.text().contains("q quit")
  }
}
