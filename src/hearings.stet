// The alternatives that the judges can rule on.
import ./alternative { Alternative, Letter, changes, has_letter, has_letters }
import ./puzzle { written_in }
import ./round { Round }
import ./rulings { Rulings }
import ./word_list { is_in_list }

// The words are those that the alternative alone makes in the solution.
pub data Hearing { alternative: Alternative, are_words_listed: Bool, grid_count: Size }

// Returns each alternative that's in some grid or has a ruling, once. Those whose words are all
// listed come first, and then those that most grids have.
pub fn all(round: Round, rulings: Rulings) -> List<Hearing> {
  // **No ruling is lost from the list,** and nor is any grid's alternative.
  claim every ruled, _ in rulings.made { result.any(hearing => hearing.alternative == ruled) }
  claim every contestant in round.contestants {
    every each in alternative.all_in(round.puzzle, contestant.grid) {
      result.any(hearing => hearing.alternative == each)
    }
  }

  claim result.all_distinct(hearing => hearing.alternative)
  claim every hearing in result { is_true_hearing(round, hearing) }
  claim every j in 0..result.size {
    every i in 0..j { may_precede(result[i], result[j]) }
  }

  in_order(round, known_alternatives(round, rulings))
}

fn known_alternatives(round: Round, rulings: Rulings) -> Set<Alternative> {
  claim every ruled, _ in rulings.made { result.has(ruled) }
  claim every contestant in round.contestants {
    every each in alternative.all_in(round.puzzle, contestant.grid) { result.has(each) }
  }

  var known = Set.of(rulings.made.keys())
  for done, contestant in round.contestants {
    invariant every earlier in round.contestants[..done] {
      every each in alternative.all_in(round.puzzle, earlier.grid) { known.has(each) }
    }

    known.extend(alternative.all_in(round.puzzle, contestant.grid))
  }

  known
}

fn in_order(round: Round, alternatives: Set<Alternative>) -> List<Hearing> {
  claim every each in alternatives { result.any(hearing => hearing.alternative == each) }

  hearings_on(round, alternatives.keys().sorted_by(each => each.reading_order()))
    .sorted_by(hearing => (not hearing.are_words_listed, -hearing.grid_count))
}

fn hearings_on(round: Round, alternatives: [Alternative]) -> List<Hearing> {
  claim result.map(hearing => hearing.alternative) == alternatives
  claim every hearing in result { is_true_hearing(round, hearing) }

  // Only the grids with an alternative's first letter are searched for it. Searching them all takes
  // minutes in a very large round.
  var hearings = List<Hearing>(), grids_by_letter = Map<Letter, List<Size>>()
  for heard in alternatives {
    invariant every letter, indexes in grids_by_letter {
      are_grids_with_letter(round, letter, indexes)
    }

    first = heard.letters[0]
    if not grids_by_letter.has(first) { grids_by_letter[first] = grids_with_letter(round, first) }
    hearings.push(Hearing {
      alternative: heard,
      are_words_listed: are_words_listed(round, heard),
      grid_count: count_among(round, heard, grids_by_letter[first]),
    })
  }

  hearings
}

// Returns indexes into `Round.contestants`.
fn grids_with_letter(round: Round, letter: Letter) -> List<Size> {
  claim are_grids_with_letter(round, letter, result)

  List
    .filled_by(round.contestants.size, index => Size(index))
    .filter(index => letter.is_in(round.contestants[index].grid))
}

fn count_among(round: Round, heard: Alternative, candidates: [Size]) -> Size {
  proved require are_grids_with_letter(round, heard.letters[0], candidates)
  claim result == round.contestants.count(contestant => has_letters(contestant.grid, heard))

  candidates.count(index => heard.is_in(round.contestants[index].grid))
}

fn are_words_listed(round: Round, heard: Alternative) -> Bool {
  claim result == makes_listed_words(round, heard)

  alone = heard.alone_in(round.puzzle.solution)
  heard.entries(round.puzzle).all(id => round.words.has(round.puzzle.entries[id].word_in(alone)))
}

spec fn are_grids_with_letter(round: Round, letter: Letter, indexes: [Size]) -> Bool {
  indexes == range_list(0, round.contestants.size)
    .filter(index => has_letter(round.contestants[index].grid, letter))
}

spec fn makes_listed_words(round: Round, heard: Alternative) -> Bool {
  every id, entry in round.puzzle.entries {
    if changes(round.puzzle, heard, id) {
      is_in_list(round.words, written_in(entry, heard.alone_in(round.puzzle.solution)))
    }
  }
}

spec fn is_true_hearing(round: Round, hearing: Hearing) -> Bool {
  hearing.grid_count == round.contestants.count(each => has_letters(each.grid, hearing.alternative))
    and hearing.are_words_listed == makes_listed_words(round, hearing.alternative)
}

spec fn may_precede(a: Hearing, b: Hearing) -> Bool {
  if a.are_words_listed == b.are_words_listed {
    a.grid_count >= b.grid_count
  } else {
    a.are_words_listed
  }
}
