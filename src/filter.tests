// The filter of entries and the filter of contestants match text in the same way.
import server/scenarios
import ./fixture
import ./keyboard { enter, escape, left }
import ./listing { Listing }
import ./roster { Roster }
import ./round { Round }
import ./rulings { Rulings }
import ./sample {
  open, press, quit, replace_in, results, selection, solution, with_sample, write_grid,
}

// Says whether the query finds the text as a clue, and as a name.
fn finds(query: Str, text: Str) -> (Bool, Bool) {
  base = fixture.round_of(fixture.solution_text, [(text, "CAT ARE BEN")])
  round = Round.new(base.puzzle, [text, "", "", "", "", ""], base.contestants, base.words)
  everyone = Roster.of(round, Rulings.new(), none)
  (Listing { query }.entries(round).has(0), everyone.matching(round, query).size == 1)
}

// Each has the ways to write one letter or mark.
const alike = [
  "e É é ê ẹ\u{301} e\u{301}",
  "n Ñ n\u{308}",
  "o Ø ő",
  "l Ł",
  "i İ Ï",
  "α Ά ἀ",
  "е Ё",
  "' ‘ ’ ʼ",
  "\" “ ” „",
  "한 \u{1112}\u{1161}\u{11ab}",
]

test "a letter or a quote matches itself however it's written, on either side, and no other" {
  (typed, shown) = (each(alike), each(alike))
  for query in typed.words() {
    for text in shown.words() {
      expect finds("x{query}z", "wx{text}z") == (typed == shown, typed == shown)
    }
  }
}

test "the entries' filter ignores accents, and whether a quote is curly" with scenarios {
  with_sample(() => {
    replace_in("round/clues.txt", "Bar bill", "Café bill, it’s “due”")
    app = open()
    for (queries, row) in [
      (`cafe CAFÉ it's it’s "due"`, "11A TAB Café bill, it’s “due”"),
      ("surgeon’s", "12A OPERATE Do a surgeon's job"),
      ("sóccer", "17A NIL Scoreless, in soccer"),
    ] {
      for query in queries.words() {
        expect press(app, "/{query}\r")[3].contains(" 1 of 22 entries")
        expect selection(app).starts_with(row)
        _ = press(app, escape)
      }
    }

    quit(app)
  })
}

test "so does the contestants' filter, but the results and the word list don't" with scenarios {
  with_sample(() => {
    write_grid("grids/José O’Neil", solution)
    replace_in("words.txt", "gel\n", "gél\n")
    expect results("round words.txt").has("José O’Neil,0,0,0,yes")

    app = open()
    expect press(app, "").has("19A GEM It may be set 7 6 1 ·")
    shown = press(app, "c/{each("jose", "JOSÉ", "o'neil")}\r")
    expect shown[3].ends_with(" 1 of 13") and shown[5] == "José O’Neil · · · yes"
    quit(app)
  })
}

test "the entries and the contestants each have a filter of their own" with scenarios {
  with_sample(() => {
    app = open()
    expect press(app, "/soccer{enter}c").has("Contestants, after the rulings: 12 of 12")
    expect press(app, "/sato{enter}").has("Contestants, after the rulings: 1 of 12")

    entries = press(app, left)
    expect entries[2] == "Filter: soccer" and entries[3].contains(" 1 of 22 entries")
    expect selection(app).starts_with("17A NIL")
    expect press(app, "c").has("Contestants, after the rulings: 12 of 12")
    quit(app)
  })
}
