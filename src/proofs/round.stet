// Why counting among an entry's answers gives the same figures as counting its grids.
part of round

proof fn answers_add_up(
  puzzle: Puzzle,
  words: WordList,
  contestants: [Contestant],
  id: EntryId,
  answers: [Answer],
) {
  require id < puzzle.entries.size, are_true_answers(puzzle, words, contestants, id, answers)
  require every contestant in contestants { has_shape_of(puzzle.solution, contestant.grid) }

  spec solution = word_at(puzzle, id, puzzle.solution)
  claim answers.sum(answer => if not answer.errors.is_perfect() { answer.attempts.size } else { 0 })
    == contestants.count(each => word_at(puzzle, id, each.grid) != solution)
  claim answers.sum(answer => if answer.errors.wrong > 0 { answer.attempts.size } else { 0 })
    == contestants.count(each => wrong_letters(solution, word_at(puzzle, id, each.grid)) > 0)
  claim answers.sum(answer => if answer.errors.blank > 0 { answer.attempts.size } else { 0 })
    == contestants.count(each => word_at(puzzle, id, each.grid).has(:blank))
  claim answers.sum(answer => answer.defensible_count)
    == contestants.count(each => is_defensible(puzzle, words, each.grid, id))

  prove every answer in answers { are_shares(puzzle, contestants, id, answer) } by {
    shares_of_answer(puzzle, words, contestants, id, answer)
  }

  count_by_answer(
    contestants,
    each => word_at(puzzle, id, each.grid),
    answers,
    each => word_at(puzzle, id, each.grid) != solution,
    answer => if not answer.errors.is_perfect() { answer.attempts.size } else { 0 },
  )
  count_by_answer(
    contestants,
    each => word_at(puzzle, id, each.grid),
    answers,
    each => wrong_letters(solution, word_at(puzzle, id, each.grid)) > 0,
    answer => if answer.errors.wrong > 0 { answer.attempts.size } else { 0 },
  )
  count_by_answer(
    contestants,
    each => word_at(puzzle, id, each.grid),
    answers,
    each => word_at(puzzle, id, each.grid).has(:blank),
    answer => if answer.errors.blank > 0 { answer.attempts.size } else { 0 },
  )
  count_by_answer(
    contestants,
    each => word_at(puzzle, id, each.grid),
    answers,
    each => is_defensible(puzzle, words, each.grid, id),
    answer => answer.defensible_count,
  )
}

spec fn are_shares(puzzle: Puzzle, contestants: [Contestant], id: EntryId, answer: Answer) -> Bool {
  solution = word_at(puzzle, id, puzzle.solution)
  answer.attempts.size == contestants.count(each => word_at(puzzle, id, each.grid) == answer.word)
    and answer.errors.is_perfect() == (answer.word == solution)
    and answer.errors.wrong == wrong_letters(solution, answer.word)
    and (answer.errors.blank > 0) == answer.word.has(:blank)
}

proof fn shares_of_answer(
  puzzle: Puzzle,
  words: WordList,
  contestants: [Contestant],
  id: EntryId,
  answer: Answer,
) {
  require id < puzzle.entries.size, is_true_answer(puzzle, words, contestants, id, answer)
  require every contestant in contestants { has_shape_of(puzzle.solution, contestant.grid) }
  claim are_shares(puzzle, contestants, id, answer)

  prove answer.attempts.size == writers_of(puzzle, contestants, id, answer.word).size

  differs_only_by_errors(word_at(puzzle, id, puzzle.solution), answer.word)
}

proof fn differs_only_by_errors(expected: [Square], given: [Square]) {
  require expected.size == given.size, not expected.has(:blank)
  require every at, square in given { (square is :black) == (expected[at] is :black) }
  claim (given == expected) == (wrong_letters(expected, given) == 0 and not given.has(:blank))
}

// If each answer's share counts its own writers who match, the shares count everyone who matches.
proof fn count_by_answer(
  contestants: [Contestant],
  word_of: fn(Contestant) -> [Square],
  answers: [Answer],
  matches: fn(Contestant) -> Bool,
  share: fn(Answer) -> Int,
) {
  require answers.all_distinct(answer => answer.word)
  require every answer in answers {
    share(answer) == contestants.count(each => word_of(each) == answer.word and matches(each))
  }

  claim answers.sum(share) == contestants.count(
    each => matches(each) and answers.any(answer => answer.word == word_of(each))
  )

  if answers.size > 0 {
    count_by_answer(contestants, word_of, answers[..answers.size - 1], matches, share)
  }
}

// Counting among a word's writers is the same as counting among all the grids that have it.
proof fn count_defensible_writers(
  puzzle: Puzzle,
  words: WordList,
  contestants: [Contestant],
  id: EntryId,
  word: [Square],
) {
  claim writers_of(puzzle, contestants, id, word)
      .count(index => is_defensible(puzzle, words, contestants[index].grid, id))
    == contestants.count(
      each => word_at(puzzle, id, each.grid) == word and is_defensible(puzzle, words, each.grid, id)
    )
}
