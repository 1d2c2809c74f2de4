// Turns a session into the lines of a log, as they leave the screen. It looks at the screen around
// each character, so it doesn't matter how the output was split.
import ./blocks { Event }
import ./screen { Extent, Row, Screen }
import ./terminal { Terminal }
import ./times { Time }

pub type Line { pub readonly time: Time, pub readonly text: Text }

// When some text last changed, or none if it has been logged since. That time is no longer needed,
// because a line is only logged again for a later change.
type Mark = Time?

fn later(a: Mark, b: Mark) -> Mark {
  if a is some(first) and b is some(second) { max(first, second) } else { a else b }
}

// The first rows of a line. The `blanks` that follow `text` are only written if more text comes.
type Draft { text: Text = "", blanks: Size = 0, mark: Mark = none }

fn Draft.extend(edit self, row: Row, columns: Extent) {
  require row.cells.size <= columns

  if not row.cells.is_empty() {
    for _ in 0..@blanks { @text.push_char(' ') }
    for cell in row.cells { @text.push_char(cell) }
    @blanks = 0
  }

  @blanks += columns - row.cells.size
}

// Returns the line that this row ends, unless that's blank or has been logged as it is.
fn Draft.add(edit self, row: Row, columns: Extent, mark: Mark, wraps: Bool) -> Line? {
  @extend(row, columns)
  @mark = later(@mark, mark)
  if wraps { return none }

  whole = replace(edit self, Draft {})
  if whole.text.is_empty() { none } else { Line { time: try whole.mark, text: whole.text } }
}

// The lines to log for a whole screen, whose top row carries on from `head`.
fn lines_of(take head: Draft, view: Screen, marks: [Mark]) -> List<Line> {
  var lines = List<Line>()
  for at, row in view.rows {
    if head.add(row, view.columns, marks[at], row.wraps) is some(line) { lines.push(line) }
  }

  lines
}

pub type Logger {
  state: Terminal,
  marks: List<Mark>,       // one for each row that's showing
  hidden_mark: Mark,       // for every row of the main screen, while that's set aside
  head: Draft = Draft {},  // the part of the top line that has scrolled off
}

// Whatever is on the terminal's screens counts as having changed at `start`.
pub fn Logger.new(state: Terminal, start: Time) -> Logger {
  Logger {
    state,
    marks: List.filled(state.screen.rows.size, some(start)),
    hidden_mark: if state.is_alternate() { start } else { none },
  }
}

// Each row of a screen that has just begun is blank or has been logged, unless it's a main screen
// that has been hidden since the log's start.
fn fresh_marks(state: Terminal, edit hidden_mark: Mark) -> List<Mark> {
  List.filled(state.screen.rows.size, if state.is_alternate() { none } else { hidden_mark.take() })
}

fn Logger.feed(edit self, char: Char, now: Time) -> List<Line> {
  var lines = List<Line>()
  match @state.forecast(char) {
    :stays => _ = @state.feed(char)
    :changes(row) => {
      _ = @state.feed(char)
      @marks[row] = now
    }
    :may_change(from, to) => {
      before = copy @state.screen.rows[from..to]
      _ = @state.feed(char)
      for row in from..to {
        if @state.screen.rows[row].cells != before[row - from].cells { @marks[row] = now }
      }
    }
    :scrolls(wraps) => {
      ended = @head.add(@state.screen.rows[0], @state.screen.columns, @marks.remove(0), wraps)
      if ended is some(line) { lines.push(line) }
      _ = @state.feed(char)
      @marks.push(if @state.screen.rows[@marks.size].cells.is_empty() { none } else { now })
    }
    :ends => {
      lines = lines_of(replace(edit @head, Draft {}), @state.screen, @marks)
      _ = @state.feed(char)
      @marks = fresh_marks(@state, edit @hidden_mark)
    }
  }

  lines
}

fn Logger.resize(edit self, columns: Extent, rows: Extent) -> List<Line> {
  if @state.screen.forecast_resize(columns, rows) is :stays { return [] }
  lines = lines_of(replace(edit @head, Draft {}), @state.screen, @marks)
  @state.resize(columns, rows)
  @marks = fresh_marks(@state, edit @hidden_mark)
  lines
}

// Gives each line to `emit` as soon as it's logged, since one event can make a log of any length.
pub fn Logger.add<E>(edit self, event: Event, emit: fn(Line) fails E) {
  match event.change {
    :output(text) => for char in text.chars {
      for line in @feed(char, event.time) { emit(line) }
    }
    :resize(columns, rows) => for line in @resize(columns, rows) { emit(line) }
  }
}

pub fn Logger.finish<E>(take self, emit: fn(Line) fails E) {
  for line in lines_of(take @head, @state.screen, @marks) { emit(line) }
}
