// Where the judge is in a round, and the rulings so far. The round itself never changes, and is
// kept outside this state, which is copied for every key.
import ./alternative { Alternative }
import ./contestant { Contestant }
import ./hearings { Hearing }
import ./listing { Listing }
import ./puzzle { EntryId }
import ./roster { Roster, Standing }
import ./round { Answer, Round }
import ./rulings { Rulings }

// `App.opener_of` says which page each is opened from.
pub type Page = entries | answers | crossings | grid | hearings | roster

pub data App {
  page: Page = :entries,
  listing: Listing = Listing {},
  is_typing_query: Bool = false,
  entry_row: Size = 0,
  // The entry that was opened, and an index into its answers.
  entry: EntryId = 0,
  answer: Size = 0,
  crossing_row: Size = 0,
  // An index into that answer's attempts.
  attempt: Size = 0,
  // The entry that's picked out in that attempt's grid.
  picked_entry: EntryId = 0,
  rulings: Rulings = Rulings.new(),
  // These are worked out when their page is opened, so that no row moves while a judge is ruling.
  hearings: Frozen<List<Hearing>> = Frozen.of([]),
  hearing_row: Size = 0,
  // Why the last ruling wasn't made.
  notice: Text? = none,
  // This is worked out when its page is opened too. No ruling can be made until that's left.
  roster: Frozen<Roster> = Frozen.of(Roster {}),
  name_query: Text = "",
  // An index into `roster_rows`.
  roster_row: Size = 0,
}

// Starts on the commonest answer that has a wrong letter, since that's what a judge is looking for.
pub fn App.open_entry(edit self, round: Round, id: EntryId) {
  @page = :answers
  @entry = id
  @answer = round.reports[id].commonest_wrong_answer() else 0
}

pub fn App.open_answer(edit self) {
  @page = :crossings
  @crossing_row = 0
  @attempt = 0
}

pub fn App.open_grid(edit self, attempt: Size) {
  @page = :grid
  @attempt = attempt
  @picked_entry = @entry
}

pub fn App.opened_answer(self, round: Round) -> read Answer {
  from round

  round.reports[@entry].answers[@answer]
}

pub fn App.opened_contestant(self, round: Round) -> read Contestant {
  from round

  round.contestants[@opened_answer(round).attempts[@attempt].contestant]
}

pub fn App.open_hearings(edit self, round: Round) {
  @page = :hearings
  @hearings = Frozen.of(hearings.all(round, @rulings))
  @hearing_row = 0
  @notice = none
}

pub fn App.open_roster(edit self, round: Round, alternative: Alternative?) {
  @page = :roster
  @roster = Frozen.of(Roster.of(round, @rulings, alternative))
  @name_query = ""
  @roster_row = 0
}

pub fn App.roster_rows(self, round: Round) -> List<Standing> {
  @roster.matching(round, @name_query)
}

pub fn App.go_back(edit self) { @page = @opener_of(@page) }

pub fn App.opener_of(self, page: Page) -> Page {
  match page {
    :entries | :answers | :hearings => :entries
    :crossings => :answers
    :grid => :crossings
    :roster => if @roster.alternative is none { :entries } else { :hearings }
  }
}
