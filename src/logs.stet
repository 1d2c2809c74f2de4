// Turns a session into the lines of a log, as they leave the screen. It looks at the screen around
// each character, so it doesn't matter how the output was split.
import io
import ./blocks { Event }
import ./logbooks { Entry, Logbook, Progress, Run }
import ./screen { Cell, Extent, Row, Screen }
import ./sequences { Instruction }
import ./terminal { Terminal }
import ./times { Time }

// Whether nothing in this can start a control sequence, or move the reader's cursor.
pub spec fn is_printable(chars: [Char]) -> Bool {
  every char in chars { char >= ' ' and not char.is_unsafe_to_print() }
}

pub type Line { pub readonly time: Time, pub readonly text: Text }
  claim is_printable(@text.char_list())

pub spec fn entries_of(lines: [Line]) -> [Entry] {
  lines.map(line => Entry { time: line.time, text: line.text.char_list() })
}

// When some text last changed, or none if it has been logged since. That time is no longer needed,
// because a line is only logged again for a later change.
type Mark = Time?

fn later(a: Mark, b: Mark) -> Mark {
  if a is some(first) and b is some(second) { max(first, second) } else { a else b }
}

// The first rows of a line. The `blanks` that follow `text` are only written if more text comes.
type Draft { text: Text = "", blanks: Size = 0, mark: Mark = none }
  claim is_printable(@text.char_list()) and @text.char_list().last() != ' '

spec fn Draft.run(self) -> Run {
  Run { chars: @text.char_list() + logbooks.blanks(@blanks), changed: @mark }
}

proof fn trims(chars: [Char], count: Int) {
  require chars.last() != ' '
  claim logbooks.trimmed(chars + logbooks.blanks(count)) == chars

  if count > 0 { trims(chars, count - 1) }
}

fn append(edit text: Text, blanks: Size, cells: [Cell]) {
  claim text.char_list()
    == (old text).char_list() + logbooks.blanks(blanks) + cells.map(cell => Char(cell))

  for done in 0..blanks {
    invariant text.char_list() == (old text).char_list() + logbooks.blanks(done)

    text.push_char(' ')
  }

  spec start = text.char_list()
  for at, cell in cells {
    invariant text.char_list() == start + cells[..at].map(done => Char(done))

    text.push_char(cell)
  }
}

fn Draft.extend(edit self, row: Row, columns: Extent) {
  require row.cells.size <= columns
  claim @run().chars == (old self).run().chars + logbooks.padded(row, columns)

  if not row.cells.is_empty() {
    append(edit @text, @blanks, row.cells)
    @blanks = 0
  }

  @blanks += columns - row.cells.size
}

// Ends the line with these rows, and begins the next. Returns none if it's blank, or has been
// logged as it is.
fn Draft.finish(edit self, rows: [Row], columns: Extent) -> Line? {
  spec chars = (old self).run().chars + logbooks.side_by_side(rows, columns)
  claim Run { chars, changed: old @mark }.entries()
    == entries_of(if result is some(line) { [line] } else { [] })
  claim self == Draft {}

  var whole = replace(edit self, Draft {})
  time = try whole.mark
  for at, row in rows {
    invariant whole.run().chars
      == (old self).run().chars + logbooks.side_by_side(rows[..at], columns)

    whole.extend(row, columns)
  }

  proof trims(whole.text.char_list(), whole.blanks)
  if whole.text.is_empty() { none } else { Line { time, text: whole.text } }
}

// Takes in a screen's top row as it scrolls off, and returns any line that's then to be logged.
fn Draft.add_top_row(edit self, view: Screen, mark: Mark, wraps: Bool) -> Line? {
  spec joined = (old self).run().joined(view.rows[0], view.columns, mark)
  claim @run() == if wraps { joined } else { Run {} }
  claim match result {
    some(line) => not wraps and joined.entries() == entries_of([line])
    none => wraps or joined.entries().is_empty()
  }

  @mark = later(@mark, mark)
  if not wraps { return @finish(view.rows[..1], view.columns) }
  @extend(view.rows[0], view.columns)
  none
}

// The lines to log for a whole screen, whose top row carries on from `head`. This is called for
// each row that a pager scrolls back, so it copies only the lines that have changed.
fn lines_of(take head: Draft, view: Screen, marks: [Mark]) -> List<Line> {
  claim entries_of(result) == logbooks.read_down((old head).run(), view, marks, view.rows.size).0

  var lines = List<Line>(), first = 0
  for at, row in view.rows {
    invariant 0 <= first <= at
    invariant logbooks.read_down((old head).run(), view, marks, at)
      == (
        entries_of(lines),
        Run {
          chars: head.run().chars + logbooks.side_by_side(view.rows[first..at], view.columns),
          changed: head.mark,
        },
      )

    head.mark = later(head.mark, marks[at])
    if row.wraps { continue }
    if head.finish(view.rows[first..at + 1], view.columns) is some(line) { lines.push(line) }
    first = at + 1
  }

  lines
}

pub type Logger {
  pub readonly state: Terminal,
  marks: List<Mark>,       // one for each row that's showing
  hidden_mark: Mark,       // for every row of the main screen, while that's set aside
  head: Draft = Draft {},  // the part of the top line that has scrolled off
  pub readonly logged: ProofOnly<List<Line>> = proof_only([]),
}
  claim @marks.size == @state.screen.rows.size

pub spec fn Logger.book(self) -> Logbook {
  Logbook { entries: entries_of(@logged), head: @head.run(), changed: @marks, hidden: @hidden_mark }
}

pub spec fn Logger.progress(self) -> Progress { Progress { state: @state, book: @book() } }

// Whatever is on the terminal's screens counts as having changed at `start`.
pub fn Logger.new(state: Terminal, start: Time) -> Logger {
  claim result.state == state and result.book() == logbooks.begun(state, start)
  claim result.logged.is_empty()

  Logger {
    state,
    marks: List.filled(state.screen.rows.size, some(start)),
    hidden_mark: if state.is_alternate() { start } else { none },
  }
}

// Each row of a screen that has just begun or scrolled down is blank or has been logged, unless
// it's a main screen that has been hidden since the log's start.
fn fresh_marks(state: Terminal, edit hidden_mark: Mark) -> List<Mark> {
  List.filled(state.screen.rows.size, if state.is_alternate() { none } else { hidden_mark.take() })
}

fn mark_changes(edit marks: [Mark], before: [Row], rows: [Row], now: Time) {
  require marks.size == rows.size and before.size == rows.size

  for at, row in rows {
    if row.cells != before[at].cells { marks[at] = now }
  }
}

// Runs an instruction, and returns the lines that it logs.
fn Logger.run(edit self, instruction: Instruction, now: Time) -> List<Line> {
  claim (old @state).ran(instruction) returns _
  claim @state == (old @state).ran(instruction) and @logged == old @logged + result
  claim @book() == (old self).book()
    .stepped((old @state).forecast_run(instruction), old @state.screen, @state, now)

  proof terminal.a_forecast_of_a_run_comes_true(@state, instruction)
  var lines = List<Line>()
  match @state.forecast_run(instruction) {
    :stays => _ = @state.run(instruction)
    :changes(row) => {
      _ = @state.run(instruction)
      @marks[row] = now
    }
    :may_change(from, to) => {
      before = copy @state.screen.rows[from..to]
      _ = @state.run(instruction)
      mark_changes(edit @marks[from..to], before, @state.screen.rows[from..to], now)
    }
    :scrolls(wraps) => {
      ended = @head.add_top_row(@state.screen, @marks.remove(0), wraps)
      if ended is some(line) { lines.push(line) }
      _ = @state.run(instruction)
      @marks.push(if @state.screen.rows[@marks.size].cells.is_empty() { none } else { now })
    }
    :ends | :scrolls_down => {
      lines = lines_of(replace(edit @head, Draft {}), @state.screen, @marks)
      _ = @state.run(instruction)
      @marks = fresh_marks(@state, edit @hidden_mark)
    }
  }

  @logged = proof_only(@logged + lines)
  lines
}

fn Logger.feed(edit self, char: Char, now: Time) -> List<Line> {
  claim (old @state).fed(char) returns _
  claim @state == (old @state).fed(char) and @logged == old @logged + result
  claim @book() == (old self).book().fed(old @state, char, now)

  instruction = @state.read(char)
  @run(instruction, now)
}

fn Logger.resize(edit self, columns: Extent, rows: Extent, now: Time) -> List<Line> {
  claim @state == (old @state).resized(columns, rows) and @logged == old @logged + result
  claim every time: Time {
    @book()
      == (old self).book().with_event(old @state, Event { time, change: :resize(columns, rows) })
  }

  @run(:control(:resize(columns, rows)), now)
}

// Each line that's logged goes through this, which returns it so that claims can list them.
fn give(line: Line, emit: fn(Line) fails io.Error) -> ProofOnly<Line> {
  emit(line)
  proof_only(line)
}

pub spec fn lines_given() -> [Line] {
  give.calls.flat_map(call => if call.result is some(line) { [line] } else { [] })
}

fn give_all(lines: [Line], emit: fn(Line) fails io.Error) {
  claim if succeeds { lines_given() == lines }

  for at, line in lines {
    invariant lines_given() == lines[..at]

    _ = give(line, emit)
  }
}

fn Logger.write(edit self, text: Str, now: Time, emit: fn(Line) fails io.Error) {
  claim if succeeds { @state == (old @state).after(text.char_list()) }
  claim if succeeds {
    @book() == (old self).book().written(old @state, text.char_list(), now)
  }

  claim if succeeds { @logged == old @logged + lines_given() }

  spec var done: [Char] = []
  for char in text.chars {
    invariant done + _rest.char_list() == text.char_list()
    invariant @logged == old @logged + lines_given()

    // These are why `done` is kept.
    invariant @state == (old @state).after(done)
    invariant @book() == (old self).book().written(old @state, done, now)

    give_all(@feed(char, now), emit)
    spec done = done + [char]
  }
}

// Gives each line to `emit` as soon as it's logged, since one event can make a log of any length.
pub fn Logger.add(edit self, event: Event, emit: fn(Line) fails io.Error) {
  claim if succeeds { @progress() == (old self).progress().with_event(event) }
  claim if succeeds { @logged == old @logged + lines_given() }

  match event.change {
    :output(text) => @write(text, event.time, emit)
    :resize(columns, rows) => give_all(@resize(columns, rows, event.time), emit)
  }
}

pub fn Logger.finish(take self, emit: fn(Line) fails io.Error) {
  claim if succeeds {
    entries_of(old @logged + lines_given()) == (old self).book().closed(old @state.screen)
  }

  give_all(lines_of(take @head, @state.screen, @marks), emit)
}
