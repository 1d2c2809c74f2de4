// What a session's log should hold, with all of it in one value. The claims on the log compare what
// it gives out, a line at a time, with this.
import ./blocks { Event }
import ./effects { Forecast }
import ./screen { Row, Screen }
import ./terminal { Terminal }
import ./times { Time }
import ./transcripts { Transcript }

part proofs/logging, proofs/keeping, proofs/lines

pub spec data Entry { time: Time, text: List<Char> }

// Some rows of one line, each padded to the right edge. `changed` is the latest time at which any
// of them changed, unless it has been logged since.
pub spec data Run { chars: List<Char> = [], changed: Time? = none }

pub spec fn blanks(count: Int) -> [Char] {
  claim result.size == max(count, 0) and every char in result { char == ' ' }

  if count <= 0 { [] } else { blanks(count - 1) + [' '] }
}

pub spec fn trimmed(chars: [Char]) -> [Char] {
  if chars.last() == ' ' { trimmed(chars[..chars.size - 1]) } else { chars }
}

pub spec fn padded(row: Row, columns: Int) -> [Char] {
  row.cells.map(cell => Char(cell)) + blanks(columns - row.cells.size)
}

pub spec fn side_by_side(rows: [Row], columns: Int) -> [Char] {
  rows.flat_map(row => padded(row, columns))
}

pub spec fn Run.joined(self, row: Row, columns: Int, changed: Time?) -> Run {
  Run {
    chars: @chars + padded(row, columns),
    changed: if (changed else -1) > (@changed else -1) { changed } else { @changed },
  }
}

// What's logged for a whole line.
pub spec fn Run.entries(self) -> [Entry] {
  text = trimmed(@chars)
  if @changed is some(time) and not text.is_empty() { [Entry { time, text }] } else { [] }
}

// `head` is the part of the top line that has scrolled off. `changed` has an item for each row
// that's showing, and `hidden` is for those of a main screen that's set aside.
pub spec data Logbook { entries: List<Entry>, head: Run, changed: List<Time?>, hidden: Time? }

pub spec fn begun(state: Terminal, start: Time) -> Logbook {
  Logbook {
    entries: [],
    head: Run {},
    changed: state.screen.rows.map(_ => some(start)),
    hidden: if state.is_alternate() { start } else { none },
  }
}

// The lines that end in a screen's first `count` rows, and the start of one that runs on from them.
pub spec fn read_down(head: Run, view: Screen, changed: [Time?], count: Int) -> ([Entry], Run) {
  if not (0 < count <= min(view.rows.size, changed.size)) { return ([], head) }
  (entries, above) = read_down(head, view, changed, count - 1)
  row = view.rows[count - 1]
  run = above.joined(row, view.columns, changed[count - 1])
  if row.wraps { (entries, run) } else { (entries + run.entries(), Run {}) }
}

// All the entries, once the whole screen has been logged.
pub spec fn Logbook.closed(self, view: Screen) -> [Entry] {
  @entries + read_down(@head, view, @changed, view.rows.size).0
}

// One character or resize, which takes the screen `before` to that of `next`.
pub spec fn Logbook.stepped(
  self,
  kind: Forecast,
  before: Screen,
  next: Terminal,
  now: Time,
) -> Logbook {
  rows = next.screen.rows
  if @changed.size != before.rows.size { return self }
  match kind {
    :ends | :scrolls_down => Logbook {
      entries: @closed(before),
      head: Run {},
      changed: rows.map(_ => if next.is_alternate() { none } else { @hidden }),
      hidden: if next.is_alternate() { @hidden } else { none },
    }
    :scrolls(wraps) => {
      run = @head.joined(before.rows[0], before.columns, @changed[0])
      Logbook {
        entries: if wraps { @entries } else { @entries + run.entries() },
        head: if wraps { run } else { Run {} },
        changed: @changed[1..] + [if rows[rows.size - 1].cells.is_empty() { none } else { now }],
        hidden: @hidden,
      }
    }
    else => Logbook {
      ..self,
      changed: range_list(0, @changed.size).map(at => {
        if rows.get(at)?.cells == before.rows[at].cells { @changed[at] } else { some(now) }
      }),
    }
  }
}

pub spec fn Logbook.fed(self, state: Terminal, char: Char, now: Time) -> Logbook {
  opaque

  @stepped(state.forecast(char), state.screen, state.fed(char), now)
}

pub spec fn Logbook.written(self, state: Terminal, chars: [Char], now: Time) -> Logbook {
  last = chars.last() else return self
  earlier = chars[..chars.size - 1]
  @written(state, earlier, now).fed(state.after(earlier), last, now)
}

pub spec fn Logbook.with_event(self, state: Terminal, event: Event) -> Logbook {
  match event.change {
    :output(text) => @written(state, text.char_list(), event.time)
    :resize(columns, rows) => {
      kind = state.screen.forecast_resize(columns, rows)
      @stepped(kind, state.screen, state.resized(columns, rows), event.time)
    }
  }
}

// The terminal and its log, at some point in a session.
pub spec data Progress { state: Terminal, book: Logbook }

pub spec fn Progress.with_event(self, event: Event) -> Progress {
  opaque

  Progress { state: blocks.changed(@state, event.change), book: @book.with_event(@state, event) }
}

pub spec fn Progress.after(self, events: [Event]) -> Progress {
  last = events.last() else return self
  @after(events[..events.size - 1]).with_event(last)
}

pub spec fn outset(session: Transcript) -> Progress {
  Progress { state: session.initial, book: begun(session.initial, session.start) }
}

pub spec fn progress_by(session: Transcript, time: Int) -> Progress {
  outset(session).after(session.events_until(time))
}

pub spec fn log_of(session: Transcript) -> [Entry] {
  final = outset(session).after(session.events)
  final.book.closed(final.state.screen)
}
