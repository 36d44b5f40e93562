// A round's puzzle and grids, and how the contestants fared on each entry.
part proofs/round

import ./contestant { Contestant, is_marked }
import ./figures { are_true_answers, is_true_answer, is_true_report, word_at, writers_of }
import ./grid { Square }
import ./marking { Errors, blanks, count_errors, has_shape_of, wrong_letters }
import ./puzzle { EntryId, Puzzle }
import ./tally { Tally }
import ./verdict { Verdict, is_defensible, judge }
import ./word_list { WordList }

// One grid that has an answer. `contestant` is an index into `Round.contestants`.
pub data Attempt { contestant: Size, verdict: Verdict }

// One way in which an entry was filled, whether it's right or not.
pub data Answer {
  word: List<Square>,
  errors: Errors,
  // The defensible ones come first.
  attempts: List<Attempt>,
  defensible_count: Size,
}

// The counts are of contestants. One who has both a wrong letter and a blank in the entry is in
// `wrong` and in `blank`, and is in `missed` once.
pub data Report {
  // The most frequent comes first.
  answers: List<Answer>,
  missed: Size,
  wrong: Size,
  blank: Size,
  defensible: Size,
}

// Returns an index into `answers`, or none if nobody wrote a wrong letter.
pub fn Report.commonest_wrong_answer(self) -> Size? {
  @answers.find_where(answer => answer.errors.wrong > 0)
}

pub type Round {
  pub readonly puzzle: Puzzle,
  pub readonly words: WordList,
  pub readonly contestants: List<Contestant>,
  // These two have an item for each of the puzzle's entries.
  pub readonly clues: List<Text>,
  pub readonly reports: List<Report>,
}
  claim @clues.size == @puzzle.entries.size and @reports.size == @puzzle.entries.size
  claim every contestant in @contestants { is_marked(contestant, @puzzle.solution) }
  // **Every entry's figures and answers are those of the contestants' grids.**
  claim every id, report in @reports { is_true_report(@puzzle, @words, @contestants, id, report) }

pub fn Round.new(
  take puzzle: Puzzle,
  take clues: List<Text>,
  take contestants: List<Contestant>,
  take words: WordList,
) -> Round {
  require clues.size == puzzle.entries.size
  proved require every contestant in contestants { is_marked(contestant, puzzle.solution) }
  claim result.puzzle == puzzle and result.clues == clues and result.contestants == contestants
  claim identical(result.words, words)

  reports = List.filled_by(puzzle.entries.size, id => report_on(puzzle, words, contestants, id))
  Round { puzzle, words, contestants, clues, reports }
}

pub fn Round.total_errors(self) -> Errors {
  // The totals are of squares, so **a wrong square counts once,** and **blanks are counted apart.**
  claim result.wrong
    == @contestants.sum(each => wrong_letters(@puzzle.solution.squares, each.grid.squares))
  claim result.blank == @contestants.sum(each => blanks(each.grid.squares))

  Errors {
    wrong: @contestants.sum(contestant => contestant.errors.wrong),
    blank: @contestants.sum(contestant => contestant.errors.blank),
  }
}

pub fn Round.perfect_count(self) -> Size {
  claim result == @contestants.count(each => each.grid.squares == @puzzle.solution.squares)

  prove every each in @contestants {
    each.errors.is_perfect() == (each.grid.squares == @puzzle.solution.squares)
  }

  @contestants.count(contestant => contestant.errors.is_perfect())
}

fn report_on(puzzle: Puzzle, words: WordList, contestants: [Contestant], id: EntryId) -> Report {
  proved require id < puzzle.entries.size
  proved require every contestant in contestants { has_shape_of(puzzle.solution, contestant.grid) }
  claim is_true_report(puzzle, words, contestants, id, result)

  answers = judge_answers(puzzle, words, contestants, id)
  proof answers_add_up(puzzle, words, contestants, id, answers)

  Report {
    missed: count_writers(answers, errors => not errors.is_perfect()),
    wrong: count_writers(answers, errors => errors.wrong > 0),
    blank: count_writers(answers, errors => errors.blank > 0),
    defensible: answers.sum(answer => answer.defensible_count),
    answers,
  }
}

fn judge_answers(
  puzzle: Puzzle,
  words: WordList,
  contestants: [Contestant],
  id: EntryId,
) -> List<Answer> {
  proved require id < puzzle.entries.size
  claim are_true_answers(puzzle, words, contestants, id, result)

  written = contestants.map(contestant => puzzle.entries[id].word_in(contestant.grid))
  prove every index, word in written { word == word_at(puzzle, id, contestants[index].grid) }
  groups = tally.by_frequency(written)
  prove every group in groups {
    group.writers == writers_of(puzzle, contestants, id, group.word)
  }

  groups.map(group => judge_answer(puzzle, words, contestants, id, group))
}

fn count_writers(answers: [Answer], matches: fn(Errors) -> Bool) -> Size {
  answers.sum(answer => if matches(answer.errors) { answer.attempts.size } else { 0 })
}

fn judge_answer(
  puzzle: Puzzle,
  words: WordList,
  contestants: [Contestant],
  id: EntryId,
  group: Tally,
) -> Answer {
  proved require group.writers.size > 0
    and group.writers == writers_of(puzzle, contestants, id, group.word)
  claim result.word == group.word and is_true_answer(puzzle, words, contestants, id, result)

  // `is_true_answer` only says whether each verdict is defensible. This adds the entries it names.
  claim every attempt in result.attempts {
    attempt.verdict == judge(puzzle, words, contestants[attempt.contestant].grid, id)
  }

  var attempts = group.writers.map(contestant => Attempt {
    contestant,
    verdict: judge(puzzle, words, contestants[contestant].grid, id),
  })

  prove attempts.map(attempt => Int(attempt.contestant)) == group.writers
  prove attempts.count(attempt => attempt.verdict is :defensible(_))
    == group.writers.count(index => is_defensible(puzzle, words, contestants[index].grid, id))
  prove attempts.count(attempt => attempt.verdict is :defensible(_)) == contestants.count(
    contestant => word_at(puzzle, id, contestant.grid) == group.word
      and is_defensible(puzzle, words, contestant.grid, id)
  ) by {
    count_defensible_writers(puzzle, words, contestants, id, group.word)
  }

  attempts.sort_by(attempt => attempt.verdict is not :defensible(_))

  Answer {
    word: group.word,
    errors: count_errors(puzzle.solution_to(id), group.word),
    defensible_count: attempts.count(attempt => attempt.verdict is :defensible(_)),
    attempts,
  }
}
