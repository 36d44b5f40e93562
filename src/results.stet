// The contestants' figures after the rulings, for the scorers.
import csv
import ./round { Round }
import ./rulings { Rulings }
import ./scoring

pub fn as_csv(round: Round, rulings: Rulings) -> Text {
  // The other kind of writer would change some names, and the scorers have to match them.
  var out = csv.Writer.for_programs(',', line_ending: :lf)
  out.write_row(["Contestant", "Wrong", "Blank", "Forgiven", "Perfect"])
  for contestant in round.contestants {
    score = scoring.score(round.puzzle, rulings, contestant)
    perfect = if score.is_perfect() { "yes" } else { "no" }
    out.write_row([contestant.name, "{score.wrong}", "{score.blank}", "{score.forgiven}", perfect])
  }

  out.take_text()
}
