// The rules of a log neither lose text nor repeat it.
part of logbooks

spec fn is_at(text: [Char], whole: [Char], at: Int) -> Bool {
  0 <= at <= whole.size - text.size and whole[at..at + text.size] == text
}

spec fn is_within(text: [Char], whole: [Char]) -> Bool {
  any at in 0..whole.size { is_at(text, whole, at) }
}

spec fn is_trimmed_text(text: [Char]) -> Bool { text.last() is some(last) and last != ' ' }

spec fn text_of(row: Row) -> [Char] { row.cells.map(cell => Char(cell)) }

// Whether some text has been logged, or is in the start of a line that's bound to be.
spec fn is_kept(text: [Char], entries: [Entry], run: Run) -> Bool {
  (any entry in entries { is_within(text, entry.text) })
    or (not run.mark.is_logged and is_within(text, run.chars))
}

// The same, for the heads of the rows `from..to`.
spec fn is_in_heads(text: [Char], heads: [Run], from: Int, to: Int) -> Bool {
  any at in from..to { is_kept(text, [], head_of(heads, at)) }
}

spec fn Logbook.keeps(self, text: [Char]) -> Bool {
  is_kept(text, @entries, Run {}) or is_in_heads(text, @heads, 0, @heads.size)
}

proof fn trimming_keeps(text: [Char], whole: [Char]) {
  require is_trimmed_text(text)
  claim every at in 0..whole.size {
    if is_at(text, whole, at) { is_at(text, trimmed(whole), at) }
  }

  if whole.last() == ' ' { trimming_keeps(text, whole[..whole.size - 1]) }
}

proof fn joining_keeps(
  text: [Char],
  entries: [Entry],
  above: Run,
  row: Row,
  columns: Int,
  mark: Mark,
) {
  require is_trimmed_text(text)
  require is_kept(text, entries, above) or (not mark.is_logged and text == text_of(row))

  spec run = above.joined(row, columns, mark)
  claim is_kept(text, entries, run) and is_kept(text, entries + run.entries(), Run {})

  prove is_at(text_of(row), run.chars, above.chars.size)
  trimming_keeps(text, run.chars)
}

// Whether one of the rows `from..to` has this text, and has changed since it was logged.
spec fn is_unlogged(text: [Char], view: Screen, marks: [Mark], from: Int, to: Int) -> Bool {
  any at in max(from, 0)..min(to, min(view.rows.size, marks.size)) {
    not marks[at].is_logged and text == text_of(view.rows[at])
  }
}

proof fn reading_keeps(text: [Char], book: Logbook, view: Screen, from: Int, to: Int) {
  require is_trimmed_text(text), 0 <= from <= to <= view.rows.size
  require book.marks.size == view.rows.size

  spec found = read_down(book.heads, view, book.marks, from, to)
  claim if is_in_heads(text, book.heads, from, to)
      or is_unlogged(text, view, book.marks, from, to) {
    is_kept(text, found.0, found.1)
  }

  if to > from {
    at = to - 1
    reading_keeps(text, book, view, from, at)
    (earlier, above) = read_down(book.heads, view, book.marks, from, at)
    (head, row, mark) = (head_of(book.heads, at), view.rows[at], book.marks[at])
    trimming_keeps(text, head.chars)
    continues = at > from and view.is_continuation(at)
    entries = if continues { earlier + head.entries() } else { earlier }
    start = if continues { above } else { head }
    if is_kept(text, entries, start) or (not mark.is_logged and text == text_of(row)) {
      joining_keeps(text, entries, start, row, view.columns, mark)
    }
  }
}

// The rows `from..to` that are logged in one step.
spec fn leaving_rows(kind: Forecast, before: Screen) -> (Int, Int) {
  match kind {
    :ends | :scrolls_down => (0, before.rows.size)
    :scrolls(_) => (0, 1)
    else => (0, 0)
  }
}

// A row that has changed is kept as it scrolls off, or as its screen ends or scrolls down, and
// then it stays kept.
pub proof fn no_row_is_lost(
  text: [Char],
  book: Logbook,
  kind: Forecast,
  before: Screen,
  next: Terminal,
  now: Time,
) {
  require is_trimmed_text(text), book.marks.size == before.rows.size
  require book.heads.size <= before.rows.size

  spec leaving = leaving_rows(kind, before)
  spec later = book.stepped(kind, before, next, now)
  claim if book.keeps(text) or is_unlogged(text, before, book.marks, leaving.0, leaving.1) {
    later.keeps(text)
  }

  reading_keeps(text, book, before, leaving.0, leaving.1)
  if kind is :scrolls(_) { trimming_keeps(text, head_of(book.heads, 1).chars) }
}

// A pager may erase any row once it has scrolled back, so all of them have to be in the log by
// then. No text may be held over either, since that could be joined to a row that it was never
// beside.
pub proof fn scrolling_back_leaves_nothing_out(
  text: [Char],
  book: Logbook,
  before: Screen,
  next: Terminal,
  now: Time,
) {
  require is_trimmed_text(text), book.marks.size == before.rows.size
  require book.heads.size <= before.rows.size

  spec later = book.stepped(:scrolls_down, before, next, now)
  claim if book.keeps(text) or is_unlogged(text, before, book.marks, 0, before.rows.size) {
    any entry in later.entries { is_within(text, entry.text) }
  }

  claim every head in later.heads { head.chars.is_empty() }

  reading_keeps(text, book, before, 0, before.rows.size)
}

spec fn Logbook.is_up_to_date(self) -> Bool {
  @hidden.is_logged
    and (every head in @heads { head.mark.is_logged })
    and every mark in @marks { mark.is_logged }
}

spec fn has_no_new_text(kind: Forecast, before: Screen, view: Screen) -> Bool {
  match kind {
    :ends | :scrolls_down => true
    :scrolls(_) => view.rows[view.rows.size - 1].cells.is_empty()
    else => Forecast.stays.comes_true(before, view)
  }
}

// Once a screen has been logged, nothing more is until some text changes.
pub proof fn nothing_is_repeated(
  book: Logbook,
  kind: Forecast,
  before: Screen,
  next: Terminal,
  now: Time,
) {
  require book.marks.size == before.rows.size

  spec later = book.stepped(kind, before, next, now)
  claim if kind is :ends | :scrolls_down and book.hidden.is_logged { later.is_up_to_date() }
  claim if book.is_up_to_date() and has_no_new_text(kind, before, next.screen) {
    later.is_up_to_date() and later.entries == book.entries
  }

  (from, to) = leaving_rows(kind, before)
  if book.is_up_to_date() { reads_nothing(book, before, from, to) }
}

proof fn reads_nothing(book: Logbook, view: Screen, from: Int, to: Int) {
  require book.is_up_to_date()
  decreases max(to - from, 0)

  spec found = read_down(book.heads, view, book.marks, from, to)
  claim found.0.is_empty() and found.1.mark.is_logged

  if to > from { reads_nothing(book, view, from, to - 1) }
}

// Output that's split in two within one timestamp, at any character, is logged as in one piece.
pub proof fn splitting_changes_nothing(
  book: Logbook,
  state: Terminal,
  head: [Char],
  tail: [Char],
  now: Time,
) {
  claim state.after(head).after(tail) == state.after(head + tail)
  claim book.written(state, head, now).written(state.after(head), tail, now)
    == book.written(state, head + tail, now)

  if not tail.is_empty() {
    splitting_changes_nothing(book, state, head, tail[..tail.size - 1], now)
  }
}
