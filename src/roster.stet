// A list of contestants, with their figures after the rulings.
import ./alternative { Alternative, has_letters }
import ./filter
import ./round { Round }
import ./rulings { Rulings }
import ./scoring { Score }

// `contestant` is an index into `Round.contestants`.
pub data Standing { contestant: Size, score: Score }

// It has the contestants who have the alternative, or everyone if there's none.
pub data Roster { alternative: Alternative? = none, standings: List<Standing> = [] }

pub fn Roster.of(round: Round, rulings: Rulings, alternative: Alternative?) -> Roster {
  // Each of those contestants is listed once, in order, with their own figures.
  claim result.standings.map(standing => Int(standing.contestant))
    == range_list(0, round.contestants.size).filter(index => belongs(round, alternative, index))
  claim every standing in result.standings {
    standing.score == scoring.score(round.puzzle, rulings, round.contestants[standing.contestant])
  }

  var standings = List<Standing>()
  for index, contestant in round.contestants {
    if alternative is some(wanted) and not wanted.is_in(contestant.grid) { continue }
    score = scoring.score(round.puzzle, rulings, contestant)
    standings.push(Standing { contestant: index, score })
  }

  Roster { alternative, standings }
}

pub fn Roster.total(self) -> Score {
  Score {
    wrong: @standings.sum(standing => standing.score.wrong),
    blank: @standings.sum(standing => standing.score.blank),
    forgiven: @standings.sum(standing => standing.score.forgiven),
  }
}

pub fn Roster.perfect_count(self) -> Size {
  @standings.count(standing => standing.score.is_perfect())
}

// Returns those with the query in any part of their name.
pub fn Roster.matching(self, round: Round, query: Str) -> List<Standing> {
  wanted = filter.key(query)
  @standings.filter(
    standing => filter.key(round.contestants[standing.contestant].name).contains(wanted)
  )
}

spec fn belongs(round: Round, alternative: Alternative?, index: Int) -> Bool {
  wanted = alternative else return true
  round.contestants.get(index) is some(contestant) and has_letters(contestant.grid, wanted)
}
