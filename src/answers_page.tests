import ./fixture { small_round }
import ./frames { lines_of }
import ./keyboard { down, enter, right }
import ./session { frame_after, screen_after, selection_after, smallest_screen }

test "opening an entry lists its answers by frequency" {
  expect screen_after([each(enter, right)]) == [
    "final › 1-Across",
    "1-Across: Tom, for one",
    "Solution: CAT",
    "Answers given",
    "Answer Grids Wrong squares Blanks Verdict Ruling",
    "CAP 3 1 · defensible in 2 of 3 undecided",
    "CAT 3 · · correct",
    "COT 1 1 · a word, but a crossing fails undecided",
    "a accept r reject u undo Ruling: undecided",
    "enter crossings and grids escape back q quit",
  ]
  expect screen_after([down, enter])[5..9] == [
    "TEN 3 · · correct",
    "PEN 2 1 · defensible in 2 of 2 undecided",
    "PEX 1 2 · not in the list undecided",
    "T_X 1 1 1 unfinished undecided",
  ]
}

test "the answers' headings are shortened before a verdict is cut to make room for a ruling" {
  expect lines_of(frame_after(small_round(), smallest_screen, [enter]))[4..6]
    == ["Answer Grids Wrong Blank Verdict Ruling", "CAP 3 1 · defensible in 2 of 3 undecided"]
  expect lines_of(frame_after(small_round(), (each(66..=80), 16), [enter]))
    .has("COT 1 1 · a word, but a crossing fails undecided")
}

test "an entry opens on its commonest wrong answer, or else on its first" {
  expect selection_after([down, enter]).starts_with("PEN")
  expect selection_after([down.repeat(4), enter]).starts_with("ARE")
}

test "an answer that's only blanks and right letters has no ruling, and the keys say why" {
  lines = screen_after([down.repeat(4), enter, down, each("", enter), each("a", "r", "u")])
  expect lines.last_items(3)[..2] == [
    "It has no wrong letter to rule on, and a blank can't be forgiven.",
    "a accept r reject u undo",
  ]
}
