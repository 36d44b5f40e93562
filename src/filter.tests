// The filter of entries and the filter of contestants match text in the same way.
import ./fixture
import ./listing { Listing }
import ./roster { Roster }
import ./round { Round }
import ./rulings { Rulings }

// Says whether the query finds the text as a clue, and as a name.
fn finds(query: Str, text: Str) -> (Bool, Bool) {
  base = fixture.round_of(fixture.solution_text, [(text, "CAT ARE BEN")])
  round = Round.new(base.puzzle, [text, "", "", "", "", ""], base.contestants, base.words)
  everyone = Roster.of(round, Rulings.new(), none)
  (Listing { query }.entries(round).has(0), everyone.matching(round, query).size == 1)
}

// Each has the ways to write one letter or mark.
const alike = [
  "e É é ê ẹ\u{301} e\u{301}",
  "n Ñ n\u{308}",
  "o Ø ő",
  "l Ł",
  "i İ Ï",
  "α Ά ἀ",
  "е Ё",
  "' ‘ ’ ʼ",
  "\" “ ” „",
  "한 \u{1112}\u{1161}\u{11ab}",
]

test "a letter or a quote matches itself however it's written, on either side, and no other" {
  (typed, shown) = (each(alike), each(alike))
  for query in typed.words() {
    for text in shown.words() {
      expect finds("x{query}z", "wx{text}z") == (typed == shown, typed == shown)
    }
  }
}
