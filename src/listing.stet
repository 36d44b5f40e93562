// Which entries the first page lists, and in what order.
import unicode
import ./filter
import ./grid { spell }
import ./puzzle { EntryId }
import ./round { Report, Round }
import ./verdict { is_defensible }

pub table Order | title: Str {
  missed        | "most missed first"
  wrong         | "most often wrong first"
  blank         | "most often blank first"
  number        | "by number"
}

pub fn Order.next(self) -> Order { Order.all[(Int(self) + 1) % Order.all.size] }

pub data Listing { query: Text = "", is_defensible_only: Bool = false, order: Order = :missed }

// Entries that tie stay in the order of the clues.
pub fn Listing.entries(self, round: Round) -> List<EntryId> {
  // **No entry that's defensible in some grid is hidden,** unless the query leaves it out.
  claim every id in 0..round.puzzle.entries.size {
    result.has(id)
      == (matches_query(round, id, filter.key(@query))
        and (not @is_defensible_only
          or round.contestants.any(
            each => is_defensible(round.puzzle, round.words, each.grid, id)
          )))
  }

  claim every id in result { id < round.puzzle.entries.size }
  claim every j in 0..result.size {
    every i in 0..j { is_listed_before(round, @order, result[i], result[j]) }
  }

  query = filter.key(@query)
  round.puzzle.entry_ids()
    .filter(id => not @is_defensible_only or round.reports[id].defensible > 0)
    .filter(id => matches_query(round, id, query))
    .sorted_by(id => -rank(round.reports[id], @order))
}

spec fn is_listed_before(round: Round, order: Order, a: EntryId, b: EntryId) -> Bool {
  first = round.reports.get(a) else return false
  second = round.reports.get(b) else return false
  lead = match order {
    :missed => first.missed - second.missed
    :wrong => first.wrong - second.wrong
    :blank => first.blank - second.blank
    :number => 0
  }

  lead > 0 or (lead == 0 and a < b)
}

fn rank(report: Report, order: Order) -> Size {
  match order {
    :missed => report.missed
    :wrong => report.wrong
    :blank => report.blank
    :number => 0
  }
}

fn matches_query(round: Round, id: EntryId, query: Str) -> Bool {
  unicode.words(query).all(term => matches(round, id, term))
}

// An entry's name has to be given whole, so that 1A doesn't find 11A.
fn matches(round: Round, id: EntryId, term: Str) -> Bool {
  entry = round.puzzle.entries[id]
  names: List<Text> = ["{entry.number}", entry.direction.title, entry.label(), entry.title()]
  names.any(name => filter.key(name) == term)
    or filter.key(round.clues[id]).contains(term)
    or filter.key(spell(round.puzzle.solution_to(id))).contains(term)
}
