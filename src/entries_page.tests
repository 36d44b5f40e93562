import ./keyboard { backspace, click_on_list, down, enter, escape, left, up }
import ./session { screen_after, selection_after }

// Returns the labels of the entries on the first page.
fn listed_after(groups: [Str]) -> Text {
  first_words = screen_after(groups).map(line => "{line.cut(' ').0}")
  first_words.filter(word => word.size == 2 and word[0].is_digit()).join(" ")
}

test "the first page lists the most missed entries first" {
  expect screen_after([]) == [
    "final",
    "7 grids, 2 perfect. In all: 6 wrong squares, 4 blank squares.",
    "Grids that missed each entry: 6 of 6 entries, most missed first",
    "Entry Solution Clue Missed Wrong Blank Defensible",
    "1A CAT Tom, for one 4 4 · 2",
    "3D TEN Perfect score 4 4 1 2",
    "5A BEN Big London bell 2 2 1 ·",
    "2D ARE Land unit 2 1 1 ·",
    "4A ARE Exist 1 · 1 ·",
    "1D CAB Taxi 1 · 1 ·",
    "1-Across: Tom, for one",
    "Commonest wrong answer: CAP, in 3 grids",
    "h hearings c contestants",
    "/ filter d defensible s sort enter answers q quit",
  ]
}

test "blanks alone aren't previewed as a wrong answer" {
  lines = screen_after([down.repeat(4)])
  expect lines.has("4-Across: Exist") and lines.has("Nobody wrote a wrong letter here.")
}

test "going back keeps the place in the list" {
  expect selection_after([down, down, enter, up, each(escape, left, backspace)]).starts_with("5A")
}

test "the filter narrows the list as it's typed, and its letters aren't shortcuts" {
  expect listed_after(["/", "are"]) == "2D 4A"
  expect listed_after(["/", "land"]) == "2D"
  expect screen_after(["/", "qds"]).has("Filter: qds")
  expect screen_after(["/", "qds", enter, enter, down]).has("No entry matches.")
}

test "a filter is kept by Enter, and outlasts a visit to an entry" {
  expect screen_after(["/are\r{down}\r"])[0] == "final › 4-Across"
  expect listed_after(["/are\r\r", escape]) == "2D 4A"
  expect listed_after(["/are\r", "/", " down"]) == "2D"
}

test "a filter can still be typed and kept after Tab or a click on the list" {
  lines = screen_after(["/ar", each("\t", click_on_list), "e", enter])
  expect lines.has("Filter: are") and lines.last()?.ends_with("q quit") == true
}

test "the arrows move in the list while a filter is typed" {
  expect screen_after(["/are", down, enter, enter])[0] == "final › 4-Across"
}

test "Escape clears the filter" {
  expect listed_after([each("/are", "/are\r", "d", "d/tom\r"), escape]) == "1A 3D 5A 2D 4A 1D"
}

test "Escape keeps the order, and while a filter is typed it clears just that" {
  expect listed_after(["sssd", escape]) == "1A 4A 5A 1D 2D 3D"
  expect listed_after(["d/tom", escape]) == "1A 3D"
}

test "the title says which order the list is in" {
  (typed, order) =
    each(("s", "most often wrong first"), ("ss", "most often blank first"), ("sss", "by number"))
  expect screen_after([typed])[2] == "Grids that missed each entry: 6 of 6 entries, {order}"
}

test "d keeps the list to defensible entries, and s goes round the orders" {
  expect listed_after(["d"]) == "1A 3D" and screen_after(["d"]).has("Filter: (defensible only)")
  expect listed_after(["sss"]) == "1A 4A 5A 1D 2D 3D"
  expect listed_after([each("dd", "ssss")]) == listed_after([])
}

test "a changed list starts at its top" {
  expect selection_after([down.repeat(5), "d"]).starts_with("1A")
  expect selection_after([down.repeat(5), "/are\r"]).starts_with("2D")
}
