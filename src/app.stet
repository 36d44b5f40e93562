// Where the judge is in a round, and the rulings so far. The round itself never changes, and is
// kept outside this state, which is copied for every key.
import ./alternative { Alternative }
import ./contestant { Contestant }
import ./hearings { Hearing }
import ./listing { Listing }
import ./puzzle { EntryId }
import ./roster { Roster, Standing }
import ./round { Answer, Round }
import ./rulings { Ruling, Rulings }

// `App.opener_of` says which page each is opened from.
pub type Page = entries | answers | crossings | grid | hearings | roster | roster_grid

pub data App {
  page: Page = :entries,
  listing: Listing = Listing {},
  is_typing_query: Bool = false,
  entry_row: Size = 0,
  // The entry that was opened, and an index into its answers.
  entry: EntryId = 0,
  answer: Size = 0,
  crossing_row: Size = 0,
  // An index into that answer's attempts.
  attempt: Size = 0,
  // The entry that's picked out in the open grid.
  picked_entry: EntryId = 0,
  rulings: Rulings = Rulings.new(),
  // These are worked out when their page is opened, so that no row moves while a judge is ruling.
  hearings: Frozen<List<Hearing>> = Frozen.of([]),
  hearing_row: Size = 0,
  // The message about the last ruling. notice.stet says how long it lasts.
  notice: Text? = none,
  // This is worked out when its page is opened too. No ruling can be made until that's left.
  roster: Frozen<Roster> = Frozen.of(Roster {}),
  name_query: Text = "",
  // An index into `roster_rows`.
  roster_row: Size = 0,
}

// Starts on the commonest answer that has a wrong letter, since that's what a judge is looking for.
pub fn App.open_entry(edit self, round: Round, id: EntryId) {
  @page = :answers
  @entry = id
  @answer = round.reports[id].commonest_wrong_answer() else 0
}

pub fn App.open_answer(edit self) {
  @page = :crossings
  @crossing_row = 0
  @attempt = 0
}

pub fn App.open_grid(edit self, attempt: Size) {
  @page = :grid
  @attempt = attempt
  @picked_entry = @entry
}

pub fn App.open_roster_grid(edit self, round: Round, row: Size) {
  @page = :roster_grid
  @roster_row = row
  @picked_entry = if @roster.alternative is some(heard) {
    heard.entries(round.puzzle)[0]
  } else {
    @grid_entries(round)[0]
  }
}

// Returns the open grid's row in the list that it came from, and how many rows that has.
pub fn App.grid_place(self, round: Round) -> (Size, Size) {
  if @page is :roster_grid { return (@roster_row, @roster_rows(round).size) }
  (@attempt, @opened_answer(round).attempts.size)
}

// Opens another row of the list that the open grid came from.
pub fn App.step_to(edit self, round: Round, row: Size) {
  if @page is :roster_grid { @open_roster_grid(round, row) } else { @open_grid(row) }
}

// Returns the entries that the open grid missed, and any entry that led to it, even if that's
// right. If there are none it returns them all, since picking an entry is how a large grid is
// scrolled.
pub fn App.grid_entries(self, round: Round) -> List<EntryId> {
  grid = @opened_contestant(round).grid
  ids = round.puzzle.entry_ids().filter(id => {
    (@page is :grid and id == @entry)
      or round.puzzle.entries[id].word_in(grid) != round.puzzle.solution_to(id)
  })

  if ids.is_empty() { round.puzzle.entry_ids() } else { ids }
}

pub fn App.opened_answer(self, round: Round) -> read Answer {
  from round

  round.reports[@entry].answers[@answer]
}

// Returns none if this answer to the open entry has no wrong letter to rule on.
pub fn App.ruling_on(self, round: Round, answer: Answer) -> Ruling? {
  @rulings.on(try alternative.of_word(round.puzzle, @entry, answer.word))
}

pub fn App.opened_contestant(self, round: Round) -> read Contestant {
  from round

  if @page is :roster_grid {
    return round.contestants[@roster_rows(round)[@roster_row].contestant]
  }

  round.contestants[@opened_answer(round).attempts[@attempt].contestant]
}

pub fn App.open_hearings(edit self, round: Round) {
  @page = :hearings
  @hearings = Frozen.of(hearings.all(round, @rulings))
  @hearing_row = 0
}

pub fn App.open_roster(edit self, round: Round, alternative: Alternative?) {
  @page = :roster
  @roster = Frozen.of(Roster.of(round, @rulings, alternative))
  @name_query = ""
  @roster_row = 0
}

pub fn App.roster_rows(self, round: Round) -> List<Standing> {
  @roster.matching(round, @name_query)
}

pub fn App.go_back(edit self) { @page = @opener_of(@page) }

pub fn App.opener_of(self, page: Page) -> Page {
  match page {
    :entries | :answers | :hearings => :entries
    :crossings => :answers
    :grid => :crossings
    :roster => if @roster.alternative is none { :entries } else { :hearings }
    :roster_grid => :roster
  }
}
