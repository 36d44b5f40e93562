// Where the judge is in a round. The round itself never changes, and is kept outside this state,
// which is copied for every key.
import ./puzzle { EntryId }
import ./round { Round }

pub data App { entry_row: Size = 0 }

// Returns the entries, the most missed first.
pub fn listed_entries(round: Round) -> List<EntryId> {
  List.filled_by(round.reports.size, id => EntryId(id)).sorted_by(id => -round.reports[id].missed)
}
