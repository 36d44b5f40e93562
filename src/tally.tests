import ./grid { Grid }

fn counted(text: Str) -> Text {
  tallies = by_frequency(text.words().map(word => Grid.parse(word).squares))
  tallies.map(tally => "{spell(tally.word)}{tally.writers}").join(" ")
}

test counted {
  ""                    => ""
  "cot cat cat"         => "CAT[1, 2] COT[0]"
  "cut c.t cot cut cat" => "CUT[0, 3] CAT[4] COT[2] C_T[1]"
}
