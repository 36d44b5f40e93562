import ./fixture { entry_id, small_round }
import ./grid { spell }

fn crossings_text(label: Str, word: Str) -> Text {
  round = small_round()
  id = entry_id(round, label)
  answer = round.reports[id].answers.first_where(given => spell(given.word) == word)
    else panic("nobody wrote {word}")
  of_answer(round, id, answer)
    .map(
      crossing => "{round.puzzle.entries[crossing.entry].label()} {spell(crossing.word)} {crossing.grid_count}"
    )
    .join(", ")
}

test crossings_text {
  "1A", "CAT" => ""
  "1A", "COT" => "2D ORE 1"
  "1A", "CAP" => "3D PEN 2, 3D PEX 1"
  "3D", "PEX" => "1A CAP 1, 5A BEX 1"
  "3D", "T_X" => "4A A__ 1, 5A __X 1"
}
