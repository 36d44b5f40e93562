// Steps in the proofs of crossings.stet.
part of crossings

// Counting among an answer's attempts is the same as counting among all the grids that have it.
proof fn count_attempts(
  round: Round,
  id: EntryId,
  answer: Answer,
  other: EntryId,
  written: [List<Square>],
  became: [Square],
) {
  require is_true_answer(round.puzzle, round.words, round.contestants, id, answer)
  require written.size == answer.attempts.size
  require every index, attempt in answer.attempts {
    written[index] == word_at(round.puzzle, other, round.contestants[attempt.contestant].grid)
  }

  claim written.count(word => word == became) == grids_with(round, id, answer.word, other, became)

  spec listed = answer.attempts.map(attempt => Int(attempt.contestant))
  spec writers = writers_of(round.puzzle, round.contestants, id, answer.word)
  prove written.count(word => word == became) == listed.count(
    index => round.contestants.get(index) is some(each)
      and word_at(round.puzzle, other, each.grid) == became
  )
  prove written.count(word => word == became) == writers.count(
    index => round.contestants.get(index) is some(each)
      and word_at(round.puzzle, other, each.grid) == became
  )
}

// Whether the crossings of the answer's squares before `end` are all there.
spec fn covers_up_to(
  round: Round,
  id: EntryId,
  word: [Square],
  end: Int,
  crossings: [Crossing],
) -> Bool {
  every index in 0..end {
    every other in 0..round.puzzle.entries.size {
      if crosses_error_at(round.puzzle, id, word, other, index) {
        has_words_of(round, id, word, other, crossings)
      }
    }
  }
}

// Whether `other` runs through one of the entry's squares before `end`.
spec fn crosses_before(puzzle: Puzzle, id: EntryId, other: EntryId, end: Int) -> Bool {
  id < puzzle.entries.size
    and other < puzzle.entries.size
    and any index, position in puzzle.entries[id].positions {
      index < end and puzzle.entries[other].positions.has(position)
    }
}
