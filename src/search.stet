// Finds when a phrase was on the screen. It looks at the screen and not at the output, so it
// doesn't matter how the phrase was split, colored, corrected or wrapped on its way there.
import ./blocks { Event }
import ./screen { Cell, Position, Screen }
import ./terminal { Effect, Terminal }
import ./times { Time }

// `anchor` is the position of a character that isn't a blank, and so has to be stored in some row.
pub type Phrase { cells: List<Cell>, anchor: Size } where anchor < cells.size

// Returns none if the text is blank, or has a character that's never displayed.
pub fn Phrase.parse(text: Str) -> Phrase? {
  var cells = List<Cell>()
  for char in text.chars { cells.push(try Cell.of(char)) }
  anchor = try cells.find_where(cell => cell != ' ')
  Phrase { cells, anchor }
}

// Whether the phrase is on the screen with its character number `offset` at `place`.
fn Phrase.is_at(self, view: Screen, place: Position, offset: Size) -> Bool {
  var row = place.row, column = place.column - offset
  while column < 0 {
    if row == 0 or not view.rows[row - 1].wraps { return false }
    row -= 1
    column += view.columns
  }

  for cell in @cells {
    if column == view.columns {
      if not view.rows[row].wraps or row == view.rows.size - 1 { return false }
      row += 1
      column = 0
    }

    if view.rows[row].cell(column) != cell { return false }
    column += 1
  }

  true
}

// Returns the lowest row in `from..to` that has the anchor of a match.
fn Phrase.row_within(self, view: Screen, from: Int, to: Int) -> Size? {
  anchor_cell = @cells[@anchor]
  for row in reverse max(from, 0)..min(to, view.rows.size) {
    for column, cell in view.rows[row].cells {
      if cell == anchor_cell and @is_at(view, Position { row, column }, @anchor) { return row }
    }
  }

  none
}

fn Phrase.is_on(self, view: Screen) -> Bool { @row_within(view, 0, view.rows.size) is not none }

// Whether a phrase that wasn't on the screen is there after this effect. It would have to
// include a cell that changed, which saves searching the whole screen.
fn Phrase.appeared(self, view: Screen, effect: Effect) -> Bool {
  match effect {
    :nothing => false
    :reshaped => @is_on(view)
    :erased_in(row) => {
      reach = @cells.size.ceil_div(view.columns)
      @row_within(view, row - reach, row + reach + 1) is not none
    }
    :wrote(place) => {
      written = view.rows[place.row].cell(place.column)
      any offset in 0..@cells.size { @cells[offset] == written and @is_at(view, place, offset) }
    }
  }
}

// `until` is the first time at which the phrase was gone, or none if it stayed to the end. A phrase
// is seen in passing if it came and went in output that all has the same time.
pub type Sighting = shown(from: Time, until: Time?) | in_passing(Time)

// `now` is the time whose events are being applied. `was_seen` is true if the phrase has been on
// the screen at any point since those began, and `shown_since` is set if it was there before them.
pub type Search {
  phrase: Phrase,
  state: Terminal,
  now: Time,
  was_seen: Bool,
  shown_since: Time? = none,
  last_row: Size = 0,  // where it was last found, which only speeds up finding it again
  sightings: List<Sighting> = [],
}

pub fn Search.new(phrase: Phrase, snapshot: Terminal, start: Time) -> Search {
  Search { phrase, state: snapshot, now: start, was_seen: phrase.is_on(snapshot.screen) }
}

// Records the outcome of all the events at `now`.
fn Search.settle(edit self) {
  if not @was_seen { return }

  // A phrase mostly stays where it was or scrolls up, so look there first.
  view = @state.screen
  found = @phrase.row_within(view, 0, @last_row + 1)
    else @phrase.row_within(view, @last_row + 1, view.rows.size)
  if found is some(row) {
    @last_row = row
    @shown_since = @shown_since else @now
  } else if @shown_since.take() is some(from) {
    @sightings.push(:shown(from, @now))
  } else {
    @sightings.push(:in_passing(@now))
  }

  @was_seen = found is not none
}

fn Search.notice(edit self, effect: Effect) {
  @was_seen = @was_seen or @phrase.appeared(@state.screen, effect)
}

pub fn Search.add(edit self, event: Event) {
  require event.time >= @now

  if event.time > @now { @settle() }
  @now = event.time
  match event.change {
    :output(text) => for char in text.chars { @notice(@state.feed(char)) }
    :resize(columns, rows) => {
      @state.resize(columns, rows)
      @notice(:reshaped)
    }
  }
}

// Returns the sightings in order of time.
pub fn Search.finish(take self) -> List<Sighting> {
  @settle()
  if @shown_since is some(from) { @sightings.push(:shown(from, none)) }
  @sightings
}
