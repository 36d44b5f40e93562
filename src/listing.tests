import ./fixture { small_round }

fn labels(round: Round, listing: Listing) -> Text {
  listing.entries(round).map(id => round.puzzle.entries[id].label()).join(" ")
}

fn found_by(query: Str) -> Text { labels(small_round(), Listing { query, order: :number }) }

test found_by {
  " "           => "1A 4A 5A 1D 2D 3D"
  "LONDON"      => "5A"
  "bell  big"   => "5A"
  "are"         => "4A 2D"
  "are down"    => "2D"
  "1"           => "1A 1D"
  "1d"          => "1D"
  "4-Across"    => "4A"
  "acros"       => ""
  "ab"          => "1D"
  "cross"       => ""
  "taxi london" => ""
}

test "a filter finds a clue's accented letters in either case" {
  base = small_round()
  round = Round.new(base.puzzle, ["", "École", "", "", "", ""], base.contestants, base.words)
  expect labels(round, Listing { query: each("école", "ÉCOLE", "e\u{301}cole") }) == "4A"
}

test "any kind of space parts a filter's words" {
  expect found_by(each("big\u{a0}bell", "big\u{3000}bell")) == "5A"
}

test "the list can be kept to entries with a defensible answer" {
  expect labels(small_round(), Listing { is_defensible_only: true }) == "1A 3D"
  expect labels(small_round(), Listing { is_defensible_only: true, query: "score" }) == "3D"
}

test "one defensible grid is enough to keep an entry in that list" {
  round = fixture.round_of(fixture.solution_text, [("Ann", "CAP ARE BEN"), ("Bob", "CAP ARE BEX")])
  expect labels(round, Listing { is_defensible_only: true }) == "1A 3D"
}

test "each order ranks by its own count" {
  round = fixture.round_of(fixture.solution_text, [
    ("Ann", "CAT A.E BEX"),
    ("Bob", "CAT A.E BE."),
    ("Cyd", "CAT A.E XEN"),
    ("Dee", "CAT ARE .EN"),
  ])
  expect labels(round, Listing { order: :missed }) == "5A 4A 2D 1D 3D 1A"
  expect labels(round, Listing { order: :wrong }) == "5A 1D 3D 1A 4A 2D"
  expect labels(round, Listing { order: :blank }) == "4A 2D 5A 1D 3D 1A"
  expect labels(round, Listing { order: :number }) == "1A 4A 5A 1D 2D 3D"
}
