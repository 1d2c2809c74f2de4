// Finds when a phrase was on the screen. It looks at the screen and not at the output, so it
// doesn't matter how the phrase was split, colored, corrected or wrapped on its way there.
import ./blocks { Change, Event, replayed }
import ./effects { Effect }
import ./screen { Cell, Position, Screen }
import ./sightings { Sighting, Timeline, cover }
import ./terminal { Terminal }
import ./times { Time }

part proofs/places, proofs/changes, proofs/reports

// `anchor` is the position of a character that isn't a blank, and so has to be stored in some row.
pub type Phrase { cells: List<Cell>, anchor: Size } where anchor < cells.size
  claim @cells[@anchor] != ' '

// Returns none if the text is blank, or has a character that's never displayed.
pub fn Phrase.parse(text: Str) -> Phrase? {
  claim if result is some(phrase) { phrase.cells.map(cell => Char(cell)) == text.char_list() }
  claim (result is none)
    == (text.char_list().all(char => char == ' ')
      or text.char_list().any(char => char.is_unsafe_to_print()))

  var cells = List<Cell>()
  for char in text.chars { cells.push(try Cell.of(char)) }
  anchor = try cells.find_where(cell => cell != ' ')
  Phrase { cells, anchor }
}

// Follows a column that's beyond either edge into the rows that this one is joined to by wraps.
// Returns the row and the column that it comes to, or none if the line ends first.
spec fn place_of(view: Screen, row: Int, column: Int) -> (Int, Int)? {
  decreases if column < 0 { view.columns - column } else { column }
  claim if result is some(place) {
    0 <= place.0 < view.rows.size and 0 <= place.1 < view.columns
  }

  if not (0 <= row < view.rows.size) { return none }
  if column < 0 {
    if view.is_continuation(row) { place_of(view, row - 1, column + view.columns) } else { none }
  } else if column >= view.columns {
    if view.rows[row].wraps { place_of(view, row + 1, column - view.columns) } else { none }
  } else {
    (row, column)
  }
}

spec fn cell_at(view: Screen, row: Int, column: Int) -> Cell? {
  place = try place_of(view, row, column)
  view.rows[place.0].cell(place.1)
}

spec fn Phrase.starts_at(self, view: Screen, row: Int, column: Int) -> Bool {
  every offset in 0..@cells.size { cell_at(view, row, column + offset) == @cells[offset] }
}

// What it means for a phrase to be on the screen: it can be read from one of the screen's cells.
pub spec fn Phrase.is_shown(self, view: Screen) -> Bool {
  any row in 0..view.rows.size {
    any column in 0..view.columns { @starts_at(view, row, column) }
  }
}

// Whether the phrase is on the screen with its character number `offset` at `place`.
fn Phrase.is_at(self, view: Screen, place: Position, offset: Size) -> Bool {
  proved require place.row < view.rows.size and place.column < view.columns
  claim result == @starts_at(view, place.row, place.column - offset)

  var row = place.row, column = place.column - offset
  spec start = column
  while column < 0 {
    invariant place_of(view, row, column) == place_of(view, place.row, start)

    if row == 0 or not view.rows[row - 1].wraps { return false }
    row -= 1
    column += view.columns
  }

  for at, cell in @cells {
    invariant 0 <= row < view.rows.size and 0 <= column <= view.columns
    invariant place_of(view, row, column) == place_of(view, place.row, start + at)
    invariant every done in 0..at { cell_at(view, place.row, start + done) == @cells[done] }

    if column == view.columns {
      if not view.rows[row].wraps or row == view.rows.size - 1 { return false }
      row += 1
      column = 0
    }

    if view.rows[row].cell(column) != cell { return false }
    proof counts_on(view, place.row, start + at, 1)
    column += 1
  }

  true
}

spec fn Phrase.has_anchor_in(self, view: Screen, row: Int) -> Bool {
  any column in 0..view.columns { @starts_at(view, row, column - @anchor) }
}

// Returns the lowest row in `from..to` that has the anchor of a match.
fn Phrase.row_within(self, view: Screen, from: Int, to: Int) -> Size? {
  claim match result {
    some(row) => from <= row < to and @has_anchor_in(view, row)
    none => every row in max(from, 0)..min(to, view.rows.size) { not @has_anchor_in(view, row) }
  }

  anchor_cell = @cells[@anchor]
  for row in reverse max(from, 0)..min(to, view.rows.size) {
    for column, cell in view.rows[row].cells {
      invariant every done in 0..column { not @starts_at(view, row, done - @anchor) }

      if cell == anchor_cell and @is_at(view, Position { row, column }, @anchor) { return row }
    }
  }

  none
}

fn Phrase.is_on(self, view: Screen) -> Bool {
  claim result == @is_shown(view)

  proof anchor_is_enough(self, view)
  @row_within(view, 0, view.rows.size) is not none
}

// A phrase mostly stays where it was or scrolls up, so this looks there first.
fn Phrase.find_again(self, view: Screen, last_row: Size) -> Size? {
  claim (result is not none) == @is_shown(view)

  proof anchor_is_enough(self, view)
  @row_within(view, 0, last_row + 1) else @row_within(view, last_row + 1, view.rows.size)
}

// Whether a phrase that wasn't on the screen is there after this effect. It would have to
// include a cell that changed, which saves searching the whole screen.
fn Phrase.appeared(self, view: Screen, effect: Effect, before: ProofOnly<Screen>) -> Bool {
  proved require effect.accounts_for(before, view) and not @is_shown(before)
  claim result == @is_shown(view)

  proof effect_is_enough(self, before, view, effect)
  match effect {
    :nothing | :skipped | :scrolled_down => false
    :reshaped => @is_on(view)
    :edited_in(row) => {
      reach = @cells.size.ceil_div(view.columns)
      @row_within(view, row - reach, row + reach + 1) is not none
    }
    :wrote(place) => {
      written = view.rows[place.row].cell(place.column)
      any offset in 0..@cells.size { @cells[offset] == written and @is_at(view, place, offset) }
    }
  }
}

// Whether the phrase is on the screen after any one of these characters.
spec fn Phrase.is_shown_by(self, state: Terminal, chars: [Char]) -> Bool {
  not chars.is_empty()
    and (@is_shown(state.after(chars).screen) or @is_shown_by(state, chars[..chars.size - 1]))
}

spec fn Phrase.is_shown_during(self, state: Terminal, change: Change) -> Bool {
  match change {
    :output(text) => @is_shown_by(state, text.char_list())
    :resize(columns, rows) => @is_shown(state.resized(columns, rows).screen)
  }
}

// Applies a change, and sets `was_seen` if the phrase is on the screen at any point in it.
fn Phrase.watch(self, edit state: Terminal, change: Change, edit was_seen: Bool) {
  proved require was_seen or not @is_shown(state.screen)
  claim state == blocks.changed(old state, change)
  claim was_seen == (old was_seen or @is_shown_during(old state, change))
  claim was_seen or not @is_shown(state.screen)

  match change {
    :output(text) => {
      spec var done: [Char] = []
      for char in text.chars {
        invariant done + _rest.char_list() == text.char_list()
        invariant state == (old state).after(done)
        invariant was_seen == (old was_seen or @is_shown_by(old state, done))
        invariant was_seen or not @is_shown(state.screen)  // `appeared` relies on this.

        spec before = state.screen
        effect = state.feed(char)
        was_seen = was_seen or @appeared(state.screen, effect, proof_only(before))
        spec done = done + [char]
      }
    }
    :resize(columns, rows) => {
      state.resize(columns, rows)
      was_seen = was_seen or @is_on(state.screen)
    }
  }
}

// Whether the phrase was on the screen at any point in the events that have exactly this time.
spec fn Phrase.is_glimpsed(self, initial: Terminal, session: [Event], time: Int) -> Bool {
  last = session.last() else return false
  earlier = session[..session.size - 1]
  @is_glimpsed(initial, earlier, time)
    or (last.time == time and @is_shown_during(replayed(initial, earlier, time), last.change))
}

// The same, or it was there as they began.
spec fn Phrase.is_seen(self, initial: Terminal, session: [Event], time: Int) -> Bool {
  @is_shown(replayed(initial, session, time - 1).screen) or @is_glimpsed(initial, session, time)
}

// Whether sightings tell the truth about one time, in a session that's searched from `start`.
pub spec fn Phrase.is_reported_rightly(
  self,
  found: [Sighting],
  initial: Terminal,
  session: [Event],
  start: Int,
  time: Time,
) -> Bool {
  is_shown = time >= start and @is_shown(replayed(initial, session, time).screen)
  is_seen = time >= start and @is_seen(initial, session, time)
  cover(found, time) == is_shown
    and found.has(:in_passing(time)) == (is_seen and not is_shown and not cover(found, time - 1))
}

// `now` is the time whose events are being applied. `was_seen` is true if the phrase has been on
// the screen at any point since those began.
pub type Search {
  pub readonly phrase: Phrase,
  state: Terminal,
  now: Time,
  was_seen: Bool,
  last_row: Size = 0,  // where it was last found, which only speeds up finding it again
  timeline: Timeline,
  pub readonly start: ProofOnly<Time>,
  pub readonly initial: ProofOnly<Terminal>,
  pub readonly session: ProofOnly<List<Event>> = proof_only([]),
}
  claim @start <= @now and @timeline.is_before(@now)
  claim every event in @session { event.time <= @now }
  claim @state == replayed(@initial, @session, @now)
  claim @was_seen == @phrase.is_seen(@initial, @session, @now)
  claim @was_seen or not @phrase.is_shown(@state.screen)
  claim every time: Time {
    if time < @now {
      @phrase.is_reported_rightly(@timeline.so_far(), @initial, @session, @start, time)
    }
  }

pub fn Search.new(phrase: Phrase, snapshot: Terminal, start: Time) -> Search {
  claim result.phrase == phrase and result.start == start
  claim result.initial == snapshot and result.session.is_empty()

  Search {
    phrase,
    state: snapshot,
    now: start,
    was_seen: phrase.is_on(snapshot.screen),
    timeline: Timeline(),
    start: proof_only(start),
    initial: proof_only(snapshot),
  }
}

// Records the outcome of all the events at `now`, and moves on.
fn Search.advance_to(edit self, next: Time) {
  require next > @now
  claim @now == next and @session == old @session
  claim @phrase == old @phrase and @start == old @start and @initial == old @initial

  if @was_seen {
    found = @phrase.find_again(@state.screen, @last_row)
    @last_row = found else @last_row
    @was_seen = found is not none
    @timeline.record(@now, @was_seen)
  }

  proof reports_every_time(old self, @timeline)
  proof stays_quiet(@phrase, @initial, @session, @now, next)
  @now = next
}

fn Search.add(edit self, event: Event) {
  require event.time >= @now
  claim @session == old @session + [event]
  claim @phrase == old @phrase and @start == old @start and @initial == old @initial

  if event.time > @now { @advance_to(event.time) }
  proof keeps_the_past(self, event)
  @phrase.watch(edit @state, event.change, edit @was_seen)
  @session = proof_only(@session + [event])
}

// The events have to be in order, and no earlier than those that were added before.
pub fn Search.add_all(edit self, events: [Event]) {
  claim @session == old @session + events
  claim @phrase == old @phrase and @start == old @start and @initial == old @initial

  for event in events { @add(event) }
}

pub fn Search.finish(take self) -> List<Sighting> {
  // It reports every time at which the phrase was on the screen, once, and no other time.
  claim every time: Time {
    (old @phrase).is_reported_rightly(result, old @initial, old @session, old @start, time)
  }

  claim sightings.are_in_order(result)

  var timeline = take @timeline
  if @was_seen { timeline.record(@now, @phrase.is_on(@state.screen)) }
  proof reports_every_time(old self, timeline)
  timeline.finish()
}
