// What each figure that a judge reads has to be, in terms of the contestants' own grids. These
// definitions are only for claims, and share no code with the counting in round.stet.
import ./contestant { Contestant }
import ./grid { Grid, Square }
import ./marking { are_errors_in, wrong_letters }
import ./puzzle { EntryId, Puzzle, written_in }
import ./round { Answer, Report }
import ./verdict { is_defensible }
import ./word_list { WordList }

pub spec fn word_at(puzzle: Puzzle, id: EntryId, grid: Grid) -> [Square] {
  if puzzle.entries.get(id) is some(entry) { written_in(entry, grid) } else { [] }
}

// The indexes of the contestants who wrote this word in the entry.
pub spec fn writers_of(
  puzzle: Puzzle,
  contestants: [Contestant],
  id: EntryId,
  word: [Square],
) -> [Int] {
  range_list(0, contestants.size)
    .filter(index => word_at(puzzle, id, contestants[index].grid) == word)
}

// The answer lists just those who wrote it, each once, and is flagged for just those grids in which
// its alternative is defensible.
pub spec fn is_true_answer(
  puzzle: Puzzle,
  words: WordList,
  contestants: [Contestant],
  id: EntryId,
  answer: Answer,
) -> Bool {
  answer.attempts.size > 0
    and is_permutation(
      answer.attempts.map(attempt => Int(attempt.contestant)),
      writers_of(puzzle, contestants, id, answer.word),
    )
    and are_errors_in(word_at(puzzle, id, puzzle.solution), answer.word, answer.errors)
    and (every attempt in answer.attempts {
      contestants.get(attempt.contestant) is some(writer)
        and (attempt.verdict is :defensible(_)) == is_defensible(puzzle, words, writer.grid, id)
    })
    and answer.defensible_count == contestants.count(
      contestant => word_at(puzzle, id, contestant.grid) == answer.word
        and is_defensible(puzzle, words, contestant.grid, id)
    )
}

// Each word that was written in the entry is one answer, and the most frequent comes first.
pub spec fn are_true_answers(
  puzzle: Puzzle,
  words: WordList,
  contestants: [Contestant],
  id: EntryId,
  answers: [Answer],
) -> Bool {
  (every answer in answers { is_true_answer(puzzle, words, contestants, id, answer) })
    and answers.all_distinct(answer => answer.word)
    and (every contestant in contestants {
      any answer in answers { answer.word == word_at(puzzle, id, contestant.grid) }
    })
    and every j in 0..answers.size {
      every i in 0..j { answers[i].attempts.size >= answers[j].attempts.size }
    }
}

// Missed, Wrong, Blank and Defensible each count the grids that are so at this entry.
pub spec fn is_true_report(
  puzzle: Puzzle,
  words: WordList,
  contestants: [Contestant],
  id: EntryId,
  report: Report,
) -> Bool {
  solution = word_at(puzzle, id, puzzle.solution)
  are_true_answers(puzzle, words, contestants, id, report.answers)
    and report.missed == contestants.count(each => word_at(puzzle, id, each.grid) != solution)
    and report.wrong
      == contestants.count(each => wrong_letters(solution, word_at(puzzle, id, each.grid)) > 0)
    and report.blank == contestants.count(each => word_at(puzzle, id, each.grid).has(:blank))
    and report.defensible == contestants.count(each => is_defensible(puzzle, words, each.grid, id))
}
