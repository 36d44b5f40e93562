// The alternatives that the judges can rule on.
import ./alternative { Alternative, Letter }
import ./round { Round }
import ./rulings { Rulings }

// It's listed if every word that the alternative alone makes is in the word list.
pub data Hearing { alternative: Alternative, is_listed: Bool, grid_count: Size }

// Returns each alternative that's in some grid or has a ruling, once. The listed ones come first,
// and then those that most grids have.
pub fn all(round: Round, rulings: Rulings) -> List<Hearing> {
  var alternatives = Set.of(rulings.made.keys())
  for contestant in round.contestants {
    alternatives.extend(alternative.all_in(round.puzzle, contestant.grid))
  }

  // Only the grids with an alternative's first letter are searched for it. Searching them all takes
  // minutes in a very large round.
  var hearings = List<Hearing>(), writers = Map<Letter, List<Size>>()
  for heard in alternatives.keys().sorted_by(each => each.reading_order()) {
    first = heard.letters[0]
    if not writers.has(first) { writers[first] = writers_of(round, first) }
    hearings.push(Hearing {
      alternative: heard,
      is_listed: is_listed(round, heard),
      grid_count: writers[first].count(index => heard.is_in(round.contestants[index].grid)),
    })
  }

  hearings.sorted_by(hearing => (not hearing.is_listed, -hearing.grid_count))
}

// Returns indexes into `Round.contestants`.
fn writers_of(round: Round, letter: Letter) -> List<Size> {
  List
    .filled_by(round.contestants.size, index => Size(index))
    .filter(index => letter.is_in(round.contestants[index].grid))
}

fn is_listed(round: Round, heard: Alternative) -> Bool {
  alone = heard.alone_in(round.puzzle.solution)
  heard.entries(round.puzzle).all(id => round.words.has(round.puzzle.entries[id].word_in(alone)))
}
