// What an answer did to the words that cross it.
part proofs/crossings

import ./figures { is_true_answer, word_at, writers_of }
import ./grid { Square }
import ./marking { mark }
import ./puzzle { EntryId, Puzzle }
import ./round { Answer, Round }
import ./tally

// What a crossing entry became, and in how many of the grids that have the answer.
pub data Crossing { entry: EntryId, word: List<Square>, grid_count: Size }

// Returns the words that run through the answer's wrong and blank squares, in the order of those
// squares, and for each square by frequency.
pub fn of_answer(round: Round, id: EntryId, answer: Answer) -> List<Crossing> {
  proved require id < round.reports.size and round.reports[id].answers.has(answer)

  // Each row is a word that crosses one of the answer's errors, with its true count of grids.
  claim every crossing in result {
    crosses_error(round.puzzle, id, answer.word, crossing.entry)
      and is_counted(round, id, answer.word, crossing)
  }

  // No such word is left out, whichever of the answer's grids has it.
  claim every other in 0..round.puzzle.entries.size {
    if crosses_error(round.puzzle, id, answer.word, other) {
      has_words_of(round, id, answer.word, other, result)
    }
  }

  // None is shown twice.
  claim result.all_distinct(crossing => (crossing.entry, crossing.word))

  var crossings = List<Crossing>()
  for index, position in round.puzzle.entries[id].positions {
    invariant every crossing in crossings {
      crosses_error(round.puzzle, id, answer.word, crossing.entry)
        and is_counted(round, id, answer.word, crossing)
    }

    invariant covers_up_to(round, id, answer.word, index, crossings)
    invariant crossings.all_distinct(crossing => (crossing.entry, crossing.word))
    invariant every crossing in crossings {
      crosses_before(round.puzzle, id, crossing.entry, index)
    }

    if mark(round.puzzle.solution.squares[position], answer.word[index]) is :right { continue }
    for done, entry in round.puzzle.entries_at[position] {
      invariant covers_up_to(round, id, answer.word, index, crossings)
      invariant crossings.all_distinct(crossing => (crossing.entry, crossing.word))
      invariant every crossing in crossings {
        crosses_before(round.puzzle, id, crossing.entry, index)
          or round.puzzle.entries_at[position][..done].has(crossing.entry)
      }

      invariant every other in round.puzzle.entries_at[position][..done] {
        other == id or has_words_of(round, id, answer.word, other, crossings)
      }

      if entry == id { continue }
      prove not crosses_before(round.puzzle, id, entry, index)
      prove every crossing in crossings { crossing.entry != entry }
      crossings += words_of(round, id, answer, entry)
    }
  }

  crossings
}

// Returns what the entry `other` became in the grids that have the answer, by frequency.
fn words_of(round: Round, id: EntryId, answer: Answer, other: EntryId) -> List<Crossing> {
  proved require is_true_answer(round.puzzle, round.words, round.contestants, id, answer)
  claim every crossing in result {
    crossing.entry == other and is_counted(round, id, answer.word, crossing)
  }

  claim has_words_of(round, id, answer.word, other, result)
  claim result.all_distinct(crossing => crossing.word)

  written = answer.attempts.map(
    attempt => round.puzzle.entries[other].word_in(round.contestants[attempt.contestant].grid)
  )
  groups = tally.by_frequency(written)
  prove every index, attempt in answer.attempts {
    written[index] == word_at(round.puzzle, other, round.contestants[attempt.contestant].grid)
  }

  prove every group in groups {
    group.writers.size == written.count(word => word == group.word)
  }

  prove every group in groups {
    group.writers.size == grids_with(round, id, answer.word, other, group.word)
  } by {
    count_attempts(round, id, answer, other, written, group.word)
  }

  prove every each in round.contestants {
    if word_at(round.puzzle, id, each.grid) == answer.word {
      written.has(word_at(round.puzzle, other, each.grid))
    }
  } by {
    count_attempts(round, id, answer, other, written, word_at(round.puzzle, other, each.grid))
  }

  groups.map(group => Crossing { entry: other, word: group.word, grid_count: group.writers.size })
}

// Whether `other` runs through a square in which the word at `id` differs from the solution.
spec fn crosses_error(puzzle: Puzzle, id: EntryId, word: [Square], other: EntryId) -> Bool {
  any index in 0..word.size { crosses_error_at(puzzle, id, word, other, index) }
}

spec fn crosses_error_at(
  puzzle: Puzzle,
  id: EntryId,
  word: [Square],
  other: EntryId,
  index: Int,
) -> Bool {
  other != id
    and id < puzzle.entries.size
    and other < puzzle.entries.size
    and puzzle.entries[id].positions.get(index) is some(position)
    and puzzle.entries[other].positions.has(position)
    and word.get(index) != puzzle.solution.squares.get(position)
}

spec fn is_counted(round: Round, id: EntryId, word: [Square], crossing: Crossing) -> Bool {
  crossing.grid_count > 0
    and crossing.grid_count == grids_with(round, id, word, crossing.entry, crossing.word)
}

spec fn grids_with(
  round: Round,
  id: EntryId,
  word: [Square],
  other: EntryId,
  became: [Square],
) -> Int {
  round.contestants.count(
    each => word_at(round.puzzle, id, each.grid) == word
      and word_at(round.puzzle, other, each.grid) == became
  )
}

spec fn has_words_of(
  round: Round,
  id: EntryId,
  word: [Square],
  other: EntryId,
  crossings: [Crossing],
) -> Bool {
  every each in round.contestants {
    if word_at(round.puzzle, id, each.grid) == word {
      any crossing in crossings {
        crossing.entry == other and crossing.word == word_at(round.puzzle, other, each.grid)
      }
    }
  }
}
