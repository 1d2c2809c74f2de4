// What a session's log should hold, with all of it in one value. The claims on the log compare what
// it gives out, a line at a time, with this.
import ./blocks { Event }
import ./logs { Mark }
import ./screen { Forecast, Row, Screen }
import ./terminal { Terminal }
import ./times { Time }
import ./transcripts { Transcript }

part proofs/logging, proofs/keeping

pub spec data Entry { time: Time, text: List<Char> }

// Some rows of one line, each padded to the right edge. `mark` has the latest time at which any of
// them changed, and whether they've all been logged since.
pub spec data Run { chars: List<Char> = [], mark: Mark = Mark {} }

spec fn unlogged(time: Time) -> Mark { Mark { time, is_logged: false } }

pub spec fn blanks(count: Int) -> [Char] {
  claim result.size == max(count, 0) and every char in result { char == ' ' }

  if count <= 0 { [] } else { blanks(count - 1) + [' '] }
}

pub spec fn trimmed(chars: [Char]) -> [Char] {
  if chars.last() == ' ' { trimmed(chars[..chars.size - 1]) } else { chars }
}

pub spec fn padded(row: Row, columns: Int) -> [Char] {
  row.cells.map(cell => Char(cell)) + blanks(columns - row.cells.size)
}

pub spec fn Run.joined(self, row: Row, columns: Int, mark: Mark) -> Run {
  Run {
    chars: @chars + padded(row, columns),
    mark: Mark {
      time: if mark.time > @mark.time { mark.time } else { @mark.time },
      is_logged: if mark.is_logged { @mark.is_logged } else { false },
    },
  }
}

// What's logged for a whole line.
pub spec fn Run.entries(self) -> [Entry] {
  text = trimmed(@chars)
  if @mark.is_logged or text.is_empty() { [] } else { [Entry { time: @mark.time, text }] }
}

// `heads` has, for each of the first few rows, the part of its line that has scrolled off. `marks`
// has an item for each row that's showing, and `hidden` is for those of a main screen that's set
// aside.
pub spec data Logbook { entries: List<Entry>, heads: List<Run>, marks: List<Mark>, hidden: Mark }

pub spec fn begun(state: Terminal, start: Time) -> Logbook {
  Logbook {
    entries: [],
    heads: [],
    marks: state.screen.rows.map(_ => unlogged(start)),
    hidden: if state.is_alternate() { unlogged(start) } else { Mark {} },
  }
}

spec fn head_of(heads: [Run], row: Int) -> Run { heads.get(row) else Run {} }

spec fn heads_from(heads: [Run], row: Size) -> [Run] { heads[min(row, heads.size)..] }

// The lines that end in the rows `from..to`, and the start of one that runs on from them. A row
// carries on from its head. But if the row above wraps on to it, its head is a line of its own.
pub spec fn read_down(
  heads: [Run],
  view: Screen,
  marks: [Mark],
  from: Int,
  to: Int,
) -> ([Entry], Run) {
  if not (0 <= from < to <= min(view.rows.size, marks.size)) { return ([], Run {}) }
  at = to - 1
  (earlier, above) = read_down(heads, view, marks, from, at)
  (head, row) = (head_of(heads, at), view.rows[at])
  continues = at > from and view.is_continuation(at)
  entries = if continues { earlier + head.entries() } else { earlier }
  run = (if continues { above } else { head }).joined(row, view.columns, marks[at])
  if row.wraps { (entries, run) } else { (entries + run.entries(), Run {}) }
}

// All the entries, once the whole screen has been logged.
pub spec fn Logbook.closed(self, view: Screen) -> [Entry] {
  @entries + read_down(@heads, view, @marks, 0, view.rows.size).0
}

// One character or resize, which takes the screen `before` to that of `next`.
pub spec fn Logbook.stepped(
  self,
  kind: Forecast,
  before: Screen,
  next: Terminal,
  now: Time,
) -> Logbook {
  rows = next.screen.rows
  if @marks.size != before.rows.size { return self }
  match kind {
    :ends | :scrolls_down => Logbook {
      entries: @closed(before),
      heads: [],
      marks: rows.map(_ => if next.is_alternate() { Mark {} } else { @hidden }),
      hidden: if next.is_alternate() { @hidden } else { Mark {} },
    }
    :scrolls(wraps) => {
      run = head_of(@heads, 0).joined(before.rows[0], before.columns, @marks[0])
      Logbook {
        entries: @entries + if wraps { head_of(@heads, 1).entries() } else { run.entries() },
        heads: if wraps { [run] + heads_from(@heads, 2) } else { heads_from(@heads, 1) },
        marks: @marks[1..]
          + [if rows[rows.size - 1].cells.is_empty() { Mark {} } else { unlogged(now) }],
        hidden: @hidden,
      }
    }
    else => Logbook {
      ..self,
      marks: range_list(0, @marks.size).map(at => {
        if rows.get(at)?.cells == before.rows[at].cells { @marks[at] } else { unlogged(now) }
      }),
    }
  }
}

pub spec fn Logbook.fed(self, state: Terminal, char: Char, now: Time) -> Logbook {
  opaque

  @stepped(state.forecast(char), state.screen, state.fed(char), now)
}

pub spec fn Logbook.written(self, state: Terminal, chars: [Char], now: Time) -> Logbook {
  last = chars.last() else return self
  earlier = chars[..chars.size - 1]
  @written(state, earlier, now).fed(state.after(earlier), last, now)
}

pub spec fn Logbook.with_event(self, state: Terminal, event: Event) -> Logbook {
  match event.change {
    :output(text) => @written(state, text.char_list(), event.time)
    :resize(columns, rows) => {
      kind = state.screen.forecast_resize(columns, rows)
      @stepped(kind, state.screen, state.resized(columns, rows), event.time)
    }
  }
}

// The terminal and its log, at some point in a session.
pub spec data Progress { state: Terminal, book: Logbook }

pub spec fn Progress.with_event(self, event: Event) -> Progress {
  opaque

  Progress { state: blocks.changed(@state, event.change), book: @book.with_event(@state, event) }
}

pub spec fn Progress.after(self, events: [Event]) -> Progress {
  last = events.last() else return self
  @after(events[..events.size - 1]).with_event(last)
}

pub spec fn outset(session: Transcript) -> Progress {
  Progress { state: session.initial, book: begun(session.initial, session.start) }
}

pub spec fn progress_by(session: Transcript, time: Int) -> Progress {
  outset(session).after(session.events_until(time))
}

pub spec fn log_of(session: Transcript) -> [Entry] {
  final = outset(session).after(session.events)
  final.book.closed(final.state.screen)
}
