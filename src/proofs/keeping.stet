// The rules of a log neither lose text nor repeat it.
part of logbooks

spec fn is_at(text: [Char], whole: [Char], at: Int) -> Bool {
  0 <= at <= whole.size - text.size and whole[at..at + text.size] == text
}

spec fn is_within(text: [Char], whole: [Char]) -> Bool {
  any at in 0..whole.size { is_at(text, whole, at) }
}

spec fn is_trimmed_text(text: [Char]) -> Bool { text.last() is some(last) and last != ' ' }

spec fn text_of(row: Row) -> [Char] { row.cells.map(cell => Char(cell)) }

// Whether some text has been logged, or is in the start of a line that's bound to be.
spec fn is_kept(text: [Char], entries: [Entry], run: Run) -> Bool {
  (any entry in entries { is_within(text, entry.text) })
    or (run.changed is not none and is_within(text, run.chars))
}

proof fn trimming_keeps(text: [Char], whole: [Char]) {
  require is_trimmed_text(text)
  claim every at in 0..whole.size {
    if is_at(text, whole, at) { is_at(text, trimmed(whole), at) }
  }

  if whole.last() == ' ' { trimming_keeps(text, whole[..whole.size - 1]) }
}

proof fn joining_keeps(
  text: [Char],
  entries: [Entry],
  above: Run,
  row: Row,
  columns: Int,
  changed: Time?,
) {
  require is_trimmed_text(text)
  require is_kept(text, entries, above) or (changed is not none and text == text_of(row))

  spec run = above.joined(row, columns, changed)
  claim is_kept(text, entries, run) and is_kept(text, entries + run.entries(), Run {})

  prove is_at(text_of(row), run.chars, above.chars.size)
  trimming_keeps(text, run.chars)
}

// Whether one of a screen's first `count` rows has this text, and has changed since it was logged.
spec fn is_unlogged(text: [Char], view: Screen, changed: [Time?], count: Int) -> Bool {
  any at in 0..min(count, min(view.rows.size, changed.size)) {
    changed[at] is not none and text == text_of(view.rows[at])
  }
}

proof fn reading_keeps(text: [Char], book: Logbook, view: Screen, count: Int) {
  require is_trimmed_text(text), 0 <= count <= view.rows.size, book.changed.size == view.rows.size

  spec found = read_down(book.head, view, book.changed, count)
  claim if is_kept(text, [], book.head) or is_unlogged(text, view, book.changed, count) {
    is_kept(text, found.0, found.1)
  }

  if count > 0 {
    reading_keeps(text, book, view, count - 1)
    (entries, above) = read_down(book.head, view, book.changed, count - 1)
    (row, changed) = (view.rows[count - 1], book.changed[count - 1])
    if is_kept(text, entries, above) or (changed is not none and text == text_of(row)) {
      joining_keeps(text, entries, above, row, view.columns, changed)
    }
  }
}

// A row that has changed is kept as it scrolls off, or as its screen ends or scrolls down, and
// then it stays kept.
pub proof fn no_row_is_lost(
  text: [Char],
  book: Logbook,
  kind: Forecast,
  before: Screen,
  next: Terminal,
  now: Time,
) {
  require is_trimmed_text(text), book.changed.size == before.rows.size

  spec leaving = match kind {
    :ends | :scrolls_down => before.rows.size
    :scrolls(_) => 1
    else => 0
  }

  spec later = book.stepped(kind, before, next, now)
  claim if is_kept(text, book.entries, book.head)
      or is_unlogged(text, before, book.changed, leaving) {
    is_kept(text, later.entries, later.head)
  }

  reading_keeps(text, book, before, leaving)
}

// A pager may erase any row once it has scrolled back, so all of them have to be in the log by
// then. No text may be held over either, since that could be joined to a row that it was never
// beside. The same goes for a screen that ends.
pub proof fn nothing_is_held_over(
  text: [Char],
  book: Logbook,
  kind: Forecast,
  before: Screen,
  next: Terminal,
  now: Time,
) {
  require is_trimmed_text(text), book.changed.size == before.rows.size
  require kind is :ends | :scrolls_down

  spec later = book.stepped(kind, before, next, now)
  claim if is_kept(text, book.entries, book.head)
      or is_unlogged(text, before, book.changed, before.rows.size) {
    any entry in later.entries { is_within(text, entry.text) }
  }

  claim later.head.chars.is_empty()

  reading_keeps(text, book, before, before.rows.size)
}

spec fn Logbook.is_up_to_date(self) -> Bool {
  @head.changed is none and @hidden is none and every time in @changed { time is none }
}

spec fn has_no_new_text(kind: Forecast, before: Screen, view: Screen) -> Bool {
  match kind {
    :ends | :scrolls_down => true
    :scrolls(_) => view.rows[view.rows.size - 1].cells.is_empty()
    else => Forecast.stays.comes_true(before, view)
  }
}

// Once a screen has been logged, nothing more is until some text changes.
pub proof fn nothing_is_repeated(
  book: Logbook,
  kind: Forecast,
  before: Screen,
  next: Terminal,
  now: Time,
) {
  require book.changed.size == before.rows.size

  spec later = book.stepped(kind, before, next, now)
  claim if kind is :ends | :scrolls_down and book.hidden is none { later.is_up_to_date() }
  claim if book.is_up_to_date() and has_no_new_text(kind, before, next.screen) {
    later.is_up_to_date() and later.entries == book.entries
  }

  if book.is_up_to_date() { reads_nothing(book, before, before.rows.size) }
}

proof fn reads_nothing(book: Logbook, view: Screen, count: Int) {
  require book.is_up_to_date()

  spec found = read_down(book.head, view, book.changed, count)
  claim found.0.is_empty() and found.1.changed is none

  if count > 0 { reads_nothing(book, view, count - 1) }
}

// Output that's split in two within one timestamp, at any character, is logged as in one piece.
pub proof fn splitting_keeps_the_log(
  book: Logbook,
  state: Terminal,
  head: [Char],
  tail: [Char],
  now: Time,
) {
  claim book.written(state, head, now).written(state.after(head), tail, now)
    == book.written(state, head + tail, now)

  if not tail.is_empty() {
    terminal.feeding_resumes(state, head, tail[..tail.size - 1])
    splitting_keeps_the_log(book, state, head, tail[..tail.size - 1], now)
  }
}
