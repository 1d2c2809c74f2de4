// Finds when a phrase was on the screen. It looks at the screen and not at the output, so it
// doesn't matter how the phrase was split, colored, corrected or wrapped on its way there.
import ./blocks { Event }
import ./screen { Cell, Position, Screen }
import ./terminal { Effect, Terminal }
import ./times { Time }

part proofs/places, proofs/changes

// `anchor` is the position of a character that isn't a blank, and so has to be stored in some row.
pub type Phrase { cells: List<Cell>, anchor: Size } where anchor < cells.size
  claim @cells[@anchor] != ' '

// Returns none if the text is blank, or has a character that's never displayed.
pub fn Phrase.parse(text: Str) -> Phrase? {
  claim if result is some(phrase) { phrase.cells.map(cell => Char(cell)) == text.char_list() }

  var cells = List<Cell>()
  for char in text.chars { cells.push(try Cell.of(char)) }
  anchor = try cells.find_where(cell => cell != ' ')
  Phrase { cells, anchor }
}

// Follows a column that's beyond either edge into the rows that this one is joined to by wraps.
// Returns the row and the column that it comes to, or none if the line ends first.
spec fn place_of(view: Screen, row: Int, column: Int) -> (Int, Int)? {
  decreases if column < 0 { view.columns - column } else { column }
  claim if result is some(place) {
    0 <= place.0 < view.rows.size and 0 <= place.1 < view.columns
  }

  if not (0 <= row < view.rows.size) { return none }
  if column < 0 {
    if view.is_continuation(row) { place_of(view, row - 1, column + view.columns) } else { none }
  } else if column >= view.columns {
    if view.rows[row].wraps { place_of(view, row + 1, column - view.columns) } else { none }
  } else {
    (row, column)
  }
}

spec fn cell_at(view: Screen, row: Int, column: Int) -> Cell? {
  place = try place_of(view, row, column)
  view.rows[place.0].cell(place.1)
}

spec fn Phrase.starts_at(self, view: Screen, row: Int, column: Int) -> Bool {
  every offset in 0..@cells.size { cell_at(view, row, column + offset) == @cells[offset] }
}

// What it means for a phrase to be on the screen: it can be read from one of the screen's cells.
pub spec fn Phrase.is_shown(self, view: Screen) -> Bool {
  any row in 0..view.rows.size {
    any column in 0..view.columns { @starts_at(view, row, column) }
  }
}

// Whether the phrase is on the screen with its character number `offset` at `place`.
fn Phrase.is_at(self, view: Screen, place: Position, offset: Size) -> Bool {
  proved require place.row < view.rows.size and place.column < view.columns
  claim result == @starts_at(view, place.row, place.column - offset)

  var row = place.row, column = place.column - offset
  spec start = column
  while column < 0 {
    invariant 0 <= row < view.rows.size and column < view.columns
    invariant place_of(view, row, column) == place_of(view, place.row, start)

    if row == 0 or not view.rows[row - 1].wraps { return false }
    row -= 1
    column += view.columns
  }

  for at, cell in @cells {
    invariant 0 <= row < view.rows.size and 0 <= column <= view.columns
    invariant place_of(view, row, column) == place_of(view, place.row, start + at)
    invariant every done in 0..at { cell_at(view, place.row, start + done) == @cells[done] }

    if column == view.columns {
      if not view.rows[row].wraps or row == view.rows.size - 1 { return false }
      row += 1
      column = 0
    }

    if view.rows[row].cell(column) != cell { return false }
    proof counts_on(view, place.row, start + at, 1)
    column += 1
  }

  true
}

spec fn Phrase.has_anchor_in(self, view: Screen, row: Int) -> Bool {
  any column in 0..view.columns { @starts_at(view, row, column - @anchor) }
}

// Returns the lowest row in `from..to` that has the anchor of a match.
fn Phrase.row_within(self, view: Screen, from: Int, to: Int) -> Size? {
  claim match result {
    some(row) => from <= row < to and @has_anchor_in(view, row)
    none => every row in max(from, 0)..min(to, view.rows.size) { not @has_anchor_in(view, row) }
  }

  anchor_cell = @cells[@anchor]
  for row in reverse max(from, 0)..min(to, view.rows.size) {
    invariant every done in row..min(to, view.rows.size) { not @has_anchor_in(view, done) }

    for column, cell in view.rows[row].cells {
      invariant every done in 0..column { not @starts_at(view, row, done - @anchor) }

      if cell == anchor_cell and @is_at(view, Position { row, column }, @anchor) { return row }
    }
  }

  none
}

fn Phrase.is_on(self, view: Screen) -> Bool {
  claim result == @is_shown(view)

  proof anchor_is_enough(self, view)
  @row_within(view, 0, view.rows.size) is not none
}

// A phrase mostly stays where it was or scrolls up, so this looks there first.
fn Phrase.find_again(self, view: Screen, last_row: Size) -> Size? {
  claim (result is not none) == @is_shown(view)

  proof anchor_is_enough(self, view)
  @row_within(view, 0, last_row + 1) else @row_within(view, last_row + 1, view.rows.size)
}

// Whether a phrase that wasn't on the screen is there after this effect. It would have to
// include a cell that changed, which saves searching the whole screen.
fn Phrase.appeared(self, view: Screen, effect: Effect, before: ProofOnly<Screen>) -> Bool {
  proved require effect.accounts_for(before, view) and not @is_shown(before)
  claim result == @is_shown(view)

  proof effect_is_enough(self, before, view, effect)
  match effect {
    :nothing => false
    :reshaped => @is_on(view)
    :erased_in(row) => {
      reach = @cells.size.ceil_div(view.columns)
      @row_within(view, row - reach, row + reach + 1) is not none
    }
    :wrote(place) => {
      written = view.rows[place.row].cell(place.column)
      any offset in 0..@cells.size { @cells[offset] == written and @is_at(view, place, offset) }
    }
  }
}

// `until` is the first time at which the phrase was gone, or none if it stayed to the end. A phrase
// is seen in passing if it came and went in output that all has the same time.
pub type Sighting = shown(from: Time, until: Time?) | in_passing(Time)

// `now` is the time whose events are being applied. `was_seen` is true if the phrase has been on
// the screen at any point since those began, and `shown_since` is set if it was there before them.
pub type Search {
  phrase: Phrase,
  state: Terminal,
  now: Time,
  was_seen: Bool,
  shown_since: Time? = none,
  last_row: Size = 0,  // where it was last found, which only speeds up finding it again
  sightings: List<Sighting> = [],
}
  claim if @phrase.is_shown(@state.screen) { @was_seen }

pub fn Search.new(phrase: Phrase, snapshot: Terminal, start: Time) -> Search {
  Search { phrase, state: snapshot, now: start, was_seen: phrase.is_on(snapshot.screen) }
}

// Records the outcome of all the events at `now`.
fn Search.settle(edit self) {
  if not @was_seen { return }

  found = @phrase.find_again(@state.screen, @last_row)
  if found is some(row) {
    @last_row = row
    @shown_since = @shown_since else @now
  } else if @shown_since.take() is some(from) {
    @sightings.push(:shown(from, @now))
  } else {
    @sightings.push(:in_passing(@now))
  }

  @was_seen = found is not none
}

fn Search.feed(edit self, char: Char) {
  claim @was_seen == (old @was_seen or @phrase.is_shown(@state.screen))

  spec before = @state.screen
  effect = @state.feed(char)
  @was_seen = @was_seen or @phrase.appeared(@state.screen, effect, proof_only(before))
}

pub fn Search.add(edit self, event: Event) {
  require event.time >= @now

  if event.time > @now { @settle() }
  @now = event.time
  match event.change {
    :output(text) => for char in text.chars { @feed(char) }
    :resize(columns, rows) => {
      @state.resize(columns, rows)
      @was_seen = @was_seen or @phrase.is_on(@state.screen)
    }
  }
}

// Returns the sightings in order of time.
pub fn Search.finish(take self) -> List<Sighting> {
  @settle()
  if @shown_since is some(from) { @sightings.push(:shown(from, none)) }
  @sightings
}
