// Turns a session into the lines of a log, as they leave the screen. It looks at the screen around
// each character, so it doesn't matter how the output was split.
import io
import ./blocks { Event }
import ./logbooks { Entry, Logbook, Progress, Run }
import ./screen { Cell, Extent, Row, Screen }
import ./terminal { Terminal }
import ./times { Time }

// Whether nothing in this can start a control sequence, or move the reader's cursor.
pub spec fn is_printable(chars: [Char]) -> Bool {
  every char in chars { char >= ' ' and not char.is_unsafe_to_print() }
}

pub type Line { pub readonly time: Time, pub readonly text: Text }
  claim is_printable(@text.char_list())

pub spec fn entries_of(lines: [Line]) -> [Entry] {
  lines.map(line => Entry { time: line.time, text: line.text.char_list() })
}

// When some text last changed, and whether it has been logged since. Once a whole screen has been
// logged, its times go back to 0, because a line is then only logged for a later change.
pub data Mark { time: Time = 0, is_logged: Bool = true }

fn changed_at(time: Time) -> Mark { Mark { time, is_logged: false } }

fn combined(a: Mark, b: Mark) -> Mark {
  Mark { time: max(a.time, b.time), is_logged: a.is_logged and b.is_logged }
}

// The first rows of a line. The `blanks` that follow `text` are only written if more text comes.
type Draft { text: Text = "", blanks: Size = 0, mark: Mark = Mark {} }
  claim is_printable(@text.char_list()) and @text.char_list().last() != ' '

spec fn Draft.run(self) -> Run {
  Run { chars: @text.char_list() + logbooks.blanks(@blanks), mark: @mark }
}

proof fn trims(chars: [Char], count: Int) {
  require chars.last() != ' '
  claim logbooks.trimmed(chars + logbooks.blanks(count)) == chars

  if count > 0 { trims(chars, count - 1) }
}

fn append(edit text: Text, blanks: Size, cells: [Cell]) {
  claim text.char_list()
    == (old text).char_list() + logbooks.blanks(blanks) + cells.map(cell => Char(cell))

  for done in 0..blanks {
    invariant text.char_list() == (old text).char_list() + logbooks.blanks(done)

    text.push_char(' ')
  }

  spec start = text.char_list()
  for at, cell in cells {
    invariant text.char_list() == start + cells[..at].map(done => Char(done))

    text.push_char(cell)
  }
}

fn Draft.extend(edit self, row: Row, columns: Extent) {
  require row.cells.size <= columns
  claim @run().chars == (old self).run().chars + logbooks.padded(row, columns)

  if not row.cells.is_empty() {
    append(edit @text, @blanks, row.cells)
    @blanks = 0
  }

  @blanks += columns - row.cells.size
}

// Returns none if the line is blank, or has been logged as it is.
fn Draft.finish(take self) -> Line? {
  claim (old self).run().entries() == entries_of(if result is some(line) { [line] } else { [] })

  proof trims(@text.char_list(), @blanks)
  if @text.is_empty() or @mark.is_logged { none } else { Line { time: @mark.time, text: @text } }
}

// Returns the line that this row ends, unless that's blank or has been logged as it is.
fn Draft.add(edit self, row: Row, columns: Extent, mark: Mark, wraps: Bool) -> Line? {
  spec joined = (old self).run().joined(row, columns, mark)
  claim @run() == if wraps { joined } else { Run {} }
  claim match result {
    some(line) => not wraps and joined.entries() == entries_of([line])
    none => wraps or joined.entries().is_empty()
  }

  @extend(row, columns)
  @mark = combined(@mark, mark)
  if wraps { none } else { replace(edit self, Draft {}).finish() }
}

spec fn runs_of(heads: [Draft]) -> [Run] { heads.map(head => head.run()) }

fn take_first(edit heads: List<Draft>) -> Draft {
  if heads.is_empty() { Draft {} } else { heads.remove(0) }
}

// Moves `heads` up as the top row leaves, and returns any line that's then to be logged.
fn scroll_off(edit heads: List<Draft>, view: Screen, mark: Mark, wraps: Bool) -> Line? {
  var draft = take_first(edit heads)
  ended = draft.add(view.rows[0], view.columns, mark, wraps)
  if not wraps { return ended }
  displaced = take_first(edit heads)
  heads.insert(0, draft)
  displaced.finish()
}

// The lines to log for the rows from `from` down, whose heads are taken out of `heads`.
fn lines_of(edit heads: List<Draft>, view: Screen, marks: [Mark], from: Size) -> List<Line> {
  require from < view.rows.size
  claim runs_of(heads) == runs_of(old heads).first_items(from)
  claim entries_of(result)
    == logbooks.read_down(runs_of(old heads), view, marks, from, view.rows.size).0

  var lines = List<Line>(), draft = Draft {}
  for at in from..view.rows.size {
    invariant (entries_of(lines), draft.run())
      == logbooks.read_down(runs_of(old heads), view, marks, from, at)
    invariant heads.size == (old heads).size
    invariant every row in 0..heads.size { from <= row < at or heads[row] == (old heads)[row] }

    head = if at < heads.size { replace(edit heads[at], Draft {}) } else { Draft {} }
    if at == from or not view.rows[at - 1].wraps {
      draft = head
    } else if head.finish() is some(line) {
      lines.push(line)
    }

    row = view.rows[at]
    if draft.add(row, view.columns, marks[at], row.wraps) is some(line) { lines.push(line) }
  }

  heads.truncate(from)
  lines
}

// A row's head is the part of its line that has scrolled off. `heads` has one for each row from the
// top, and may leave out the empty ones at its end. Only ESC M takes a head below the top row.
pub type Logger {
  pub readonly state: Terminal,
  marks: List<Mark>,  // one for each row that's showing
  hidden_mark: Mark,  // for every row of the main screen, while that's set aside
  heads: List<Draft> = [],
  pub readonly logged: ProofOnly<List<Line>> = proof_only([]),
}
  claim @heads.size <= @marks.size and @marks.size == @state.screen.rows.size

pub spec fn Logger.book(self) -> Logbook {
  Logbook {
    entries: entries_of(@logged),
    heads: runs_of(@heads),
    marks: @marks,
    hidden: @hidden_mark,
  }
}

pub spec fn Logger.progress(self) -> Progress { Progress { state: @state, book: @book() } }

// Whatever is on the terminal's screens counts as having changed at `start`.
pub fn Logger.new(state: Terminal, start: Time) -> Logger {
  claim result.state == state and result.book() == logbooks.begun(state, start)
  claim result.logged.is_empty()

  Logger {
    state,
    marks: List.filled(state.screen.rows.size, changed_at(start)),
    hidden_mark: if state.is_alternate() { changed_at(start) } else { Mark {} },
  }
}

// Each row of a screen that has just begun is blank or has been logged, unless it's a main screen
// that has been hidden since the log's start.
fn fresh_marks(state: Terminal, edit hidden_mark: Mark) -> List<Mark> {
  mark = if state.is_alternate() { Mark {} } else { replace(edit hidden_mark, Mark {}) }
  List.filled(state.screen.rows.size, mark)
}

fn Logger.feed(edit self, char: Char, now: Time) -> List<Line> {
  claim (old @state).fed(char) returns _
  claim @state == (old @state).fed(char) and @logged == old @logged + result
  claim @book() == (old self).book().fed(old @state, char, now)

  proof terminal.a_forecast_comes_true(@state, char)
  var lines = List<Line>()
  match @state.forecast(char) {
    :stays => _ = @state.feed(char)
    :changes(row) => {
      _ = @state.feed(char)
      @marks[row] = changed_at(now)
    }
    :may_change(from, to) => {
      before = copy @state.screen.rows[from..to]
      _ = @state.feed(char)
      for row in from..to {
        if @state.screen.rows[row].cells != before[row - from].cells {
          @marks[row] = changed_at(now)
        }
      }
    }
    :scrolls(wraps) => {
      ended = scroll_off(edit @heads, @state.screen, @marks.remove(0), wraps)
      if ended is some(line) { lines.push(line) }
      _ = @state.feed(char)
      is_blank = @state.screen.rows[@marks.size].cells.is_empty()
      @marks.push(if is_blank { Mark {} } else { changed_at(now) })
    }
    :ends | :scrolls_down => {
      lines = lines_of(edit @heads, @state.screen, @marks, 0)
      _ = @state.feed(char)
      @marks = fresh_marks(@state, edit @hidden_mark)
    }
  }

  @logged = proof_only(@logged + lines)
  lines
}

fn Logger.resize(edit self, columns: Extent, rows: Extent) -> List<Line> {
  claim @state == (old @state).resized(columns, rows) and @logged == old @logged + result
  claim every time: Time {
    @book()
      == (old self).book().with_event(old @state, Event { time, change: :resize(columns, rows) })
  }

  if @state.screen.forecast_resize(columns, rows) is :stays {
    @state.resize(columns, rows)
    return []
  }

  lines = lines_of(edit @heads, @state.screen, @marks, 0)
  @state.resize(columns, rows)
  @marks = fresh_marks(@state, edit @hidden_mark)
  @logged = proof_only(@logged + lines)
  lines
}

// Each line that's logged goes through this, which returns it so that claims can list them.
fn give(line: Line, emit: fn(Line) fails io.Error) -> ProofOnly<Line> {
  emit(line)
  proof_only(line)
}

pub spec fn lines_given() -> [Line] {
  give.calls.flat_map(call => if call.result is some(line) { [line] } else { [] })
}

fn give_all(lines: [Line], emit: fn(Line) fails io.Error) {
  claim if succeeds { lines_given() == lines }

  for at, line in lines {
    invariant lines_given() == lines[..at]

    _ = give(line, emit)
  }
}

fn Logger.write(edit self, text: Str, now: Time, emit: fn(Line) fails io.Error) {
  claim if succeeds { @state == (old @state).after(text.char_list()) }
  claim if succeeds {
    @book() == (old self).book().written(old @state, text.char_list(), now)
  }

  claim if succeeds { @logged == old @logged + lines_given() }

  spec var done: [Char] = []
  for char in text.chars {
    invariant done + _rest.char_list() == text.char_list()
    invariant @logged == old @logged + lines_given()

    // These are why `done` is kept.
    invariant @state == (old @state).after(done)
    invariant @book() == (old self).book().written(old @state, done, now)

    give_all(@feed(char, now), emit)
    spec done = done + [char]
  }
}

// Gives each line to `emit` as soon as it's logged, since one event can make a log of any length.
pub fn Logger.add(edit self, event: Event, emit: fn(Line) fails io.Error) {
  claim if succeeds { @progress() == (old self).progress().with_event(event) }
  claim if succeeds { @logged == old @logged + lines_given() }

  match event.change {
    :output(text) => @write(text, event.time, emit)
    :resize(columns, rows) => give_all(@resize(columns, rows), emit)
  }
}

pub fn Logger.finish(take self, emit: fn(Line) fails io.Error) {
  claim if succeeds {
    entries_of(old @logged + lines_given()) == (old self).book().closed(old @state.screen)
  }

  give_all(lines_of(edit @heads, @state.screen, @marks, 0), emit)
}
