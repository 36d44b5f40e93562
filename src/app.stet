// Where the judge is in a round, and the rulings so far. The round itself never changes, and is
// kept outside this state, which is copied for every key.
import ./alternative { Alternative }
import ./contestant { Contestant }
import ./hearings { Hearing }
import ./listing { Listing }
import ./puzzle { EntryId }
import ./roster { Roster, Standing }
import ./round { Answer, Round }
import ./rulings { Ruling, Rulings }

// `crossings` is an answer's own page, and `roster` a list of contestants. `App.opener_of` says
// which page each is opened from.
pub type Page = entries | answers | crossings | grid | hearings | roster

// The list that a grid was opened from, which n and p step through.
pub data GridList {
  page: Page = :crossings,
  // An index into `Round.contestants` for each row.
  contestants: List<Size> = [],
  // The entry that the list is about, if any. Each of its grids starts there.
  entry: EntryId? = none,
}

pub data App {
  page: Page = :entries,
  listing: Listing = Listing {},
  is_typing_query: Bool = false,
  entry_row: Size = 0,
  // The entry that was opened, and an index into its answers.
  entry: EntryId = 0,
  answer: Size = 0,
  crossing_row: Size = 0,
  rulings: Rulings = Rulings.new(),
  // These are worked out when their page is opened, so that no row moves while a judge is ruling.
  hearings: Frozen<List<Hearing>> = Frozen.of([]),
  hearing_row: Size = 0,
  // The message about the last ruling. notice.stet says how long it lasts.
  notice: Text? = none,
  // This is worked out when its page is opened too. No ruling can be made until that's left.
  roster: Frozen<Roster> = Frozen.of(Roster {}),
  name_query: Text = "",
  // The selected row among an answer's grids, or in `roster_rows`. It's also the row of the open
  // grid, so going back selects the one that was shown last.
  grid_row: Size = 0,
  grid_list: Frozen<GridList> = Frozen.of(GridList {}),
  // The entry that's picked out in the open grid.
  picked_entry: EntryId = 0,
}

// Starts on the commonest answer that has a wrong letter, since that's what a judge is looking for.
pub fn App.open_entry(edit self, round: Round, id: EntryId) {
  @page = :answers
  @entry = id
  @answer = round.reports[id].commonest_wrong_answer() else 0
}

pub fn App.open_answer(edit self) {
  @page = :crossings
  @crossing_row = 0
  @grid_row = 0
}

pub fn App.opened_answer(self, round: Round) -> read Answer {
  from round

  round.reports[@entry].answers[@answer]
}

// Returns none if this answer to the open entry has no wrong letter to rule on.
pub fn App.ruling_on(self, round: Round, answer: Answer) -> Ruling? {
  @rulings.on(try alternative.of_word(round.puzzle, @entry, answer.word))
}

pub fn App.open_hearings(edit self, round: Round) {
  @page = :hearings
  @hearings = Frozen.of(hearings.all(round, @rulings))
  @hearing_row = 0
}

pub fn App.open_roster(edit self, round: Round, alternative: Alternative?) {
  @page = :roster
  @roster = Frozen.of(Roster.of(round, @rulings, alternative))
  @name_query = ""
  @grid_row = 0
}

pub fn App.roster_rows(self, round: Round) -> List<Standing> {
  @roster.matching(round, @name_query)
}

// Opens the selected grid of the page that's showing, which lists these contestants.
pub fn App.open_grid(edit self, round: Round, take contestants: List<Size>, entry: EntryId?) {
  @grid_list = Frozen.of(GridList { page: @page, contestants, entry })
  @page = :grid
  @step_to(round, @grid_row)
}

// Shows the grid in this row of `grid_list`.
pub fn App.step_to(edit self, round: Round, row: Size) {
  @grid_row = row
  @picked_entry = @grid_list.entry else @grid_entries(round)[0]
}

pub fn App.opened_contestant(self, round: Round) -> read Contestant {
  from round

  round.contestants[@grid_list.contestants[@grid_row]]
}

// Returns the entries that the open grid missed, and any entry that led to it, even if that's
// right. If there are none it returns them all, since picking an entry is how a large grid is
// scrolled.
pub fn App.grid_entries(self, round: Round) -> List<EntryId> {
  grid = @opened_contestant(round).grid
  ids = round.puzzle.entry_ids().filter(id => {
    @grid_list.entry == id or round.puzzle.entries[id].word_in(grid) != round.puzzle.solution_to(id)
  })

  if ids.is_empty() { round.puzzle.entry_ids() } else { ids }
}

pub fn App.go_back(edit self) { @page = @opener_of(@page) }

pub fn App.opener_of(self, page: Page) -> Page {
  match page {
    :entries | :answers | :hearings => :entries
    :crossings => :answers
    :roster => if @roster.alternative is none { :entries } else { :hearings }
    :grid => @grid_list.page
  }
}
