// The alternatives that the judges can rule on.
import ./alternative { Alternative }
import ./round { Round }
import ./rulings { Rulings }

// It's listed if every word that the alternative alone makes is in the word list.
pub data Hearing { alternative: Alternative, is_listed: Bool, grid_count: Size }

// Returns each alternative that's in some grid or has a ruling, once. The listed ones come first,
// and then those that most grids have.
pub fn all(round: Round, rulings: Rulings) -> List<Hearing> {
  var alternatives = Set.of(rulings.made.keys())
  for contestant in round.contestants {
    alternatives.extend(alternative.all_in(round.puzzle, contestant.grid))
  }

  alternatives.keys()
    .map(each => hearing_on(round, each))
    .sorted_by(each => (not each.is_listed, -each.grid_count, each.alternative.reading_order()))
}

fn hearing_on(round: Round, heard: Alternative) -> Hearing {
  alone = heard.alone_in(round.puzzle.solution)
  Hearing {
    alternative: heard,
    is_listed: heard.entries(round.puzzle)
      .all(id => round.words.has(round.puzzle.entries[id].word_in(alone))),
    grid_count: round.contestants.count(contestant => heard.is_in(contestant.grid)),
  }
}
