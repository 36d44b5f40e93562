// What an answer did to the words that cross it.
import ./grid { Square }
import ./marking { mark }
import ./puzzle { EntryId }
import ./round { Answer, Round }
import ./tally

// What a crossing entry became, and in how many of the grids that have the answer.
pub data Crossing { entry: EntryId, word: List<Square>, grid_count: Size }

// Returns the words that run through the answer's wrong and blank squares, in the order of those
// squares, and for each square by frequency.
pub fn of_answer(round: Round, id: EntryId, answer: Answer) -> List<Crossing> {
  var crossings = List<Crossing>()
  for index, position in round.puzzle.entries[id].positions {
    if mark(round.puzzle.solution.squares[position], answer.word[index]) is :right { continue }
    for entry in round.puzzle.entries_at[position] {
      if entry == id { continue }
      written = answer.attempts.map(
        attempt => round.puzzle.entries[entry].word_in(round.contestants[attempt.contestant].grid)
      )
      for group in tally.by_frequency(written) {
        crossings.push(Crossing { entry, word: group.word, grid_count: group.writers.size })
      }
    }
  }

  crossings
}
