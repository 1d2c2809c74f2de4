// Logging a screen neither cuts a line short nor makes one up.
part of logbooks

// Whether a line begins in the row `first`, and runs on to the row `last`.
spec fn runs_on(view: Screen, first: Int, last: Int) -> Bool {
  not view.is_continuation(first) and every row in first + 1..=last { view.is_continuation(row) }
}

// The rows `from..to`, after any part of their line that has scrolled off.
spec fn Logbook.chars_in(self, view: Screen, from: Int, to: Int) -> [Char] {
  if not (0 <= from <= to <= view.rows.size) { return [] }
  (if from == 0 { @head.chars } else { [] }) + side_by_side(view.rows[from..to], view.columns)
}

// Whether this is all the text of one line, which is in the rows `first..=last`.
spec fn Logbook.is_line(self, text: [Char], view: Screen, first: Int, last: Int) -> Bool {
  0 <= first <= last < view.rows.size
    and runs_on(view, first, last)
    and not view.is_continuation(last + 1)
    and text == trimmed(@chars_in(view, first, last + 1))
}

spec fn Logbook.has_line(self, text: [Char], view: Screen) -> Bool {
  any last in 0..view.rows.size {
    any first in 0..=last { @is_line(text, view, first, last) }
  }
}

// Before a screen scrolls down or ends, each line that has changed is logged whole, and all that's
// logged is a whole line of that screen.
pub proof fn lines_are_logged_whole(
  book: Logbook,
  kind: Forecast,
  before: Screen,
  next: Terminal,
  now: Time,
) {
  require kind is :ends | :scrolls_down, book.changed.size == before.rows.size

  spec added = book.stepped(kind, before, next, now).entries[book.entries.size..]
  claim every entry in added { book.has_line(entry.text, before) }
  claim every first: Int, last: Int {
    if book.owes_line(before, first, last) {
      any entry in added { book.is_line(entry.text, before, first, last) }
    }
  } by {
    reads_each_line(book, before, first, last, before.rows.size)
  }

  reads_only_lines(book, before, before.rows.size)
}

// Whether the rows `first..=last` are a line that isn't blank, and has changed since it was logged.
spec fn Logbook.owes_line(self, view: Screen, first: Int, last: Int) -> Bool {
  text = trimmed(@chars_in(view, first, last + 1))
  @is_line(text, view, first, last) and not text.is_empty() and @has_changed(first, last + 1)
}

spec fn Logbook.has_changed(self, from: Int, to: Int) -> Bool {
  (from == 0 and @head.changed is not none)
    or any at in max(from, 0)..min(to, @changed.size) { @changed[at] is not none }
}

spec fn line_start(view: Screen, row: Int) -> Int {
  claim if row >= 0 { 0 <= result <= row and runs_on(view, result, row) }

  if row > 0 and view.is_continuation(row) { line_start(view, row - 1) } else { row }
}

proof fn reads_on(book: Logbook, view: Screen, first: Int, count: Int) {
  require book.changed.size == view.rows.size
  require 0 <= first <= count <= view.rows.size, runs_on(view, first, count)

  spec run = read_down(book.head, view, book.changed, count).1
  claim run.chars == book.chars_in(view, first, count)
  claim if book.has_changed(first, count) { run.changed is not none }

  if count > first { reads_on(book, view, first, count - 1) }
}

proof fn reads_each_line(book: Logbook, view: Screen, first: Int, last: Int, count: Int) {
  require book.changed.size == view.rows.size, 0 <= count <= view.rows.size
  claim if book.owes_line(view, first, last) and last < count {
    any entry in read_down(book.head, view, book.changed, count).0 {
      book.is_line(entry.text, view, first, last)
    }
  }

  if count > 0 { reads_each_line(book, view, first, last, count - 1) }
  if book.owes_line(view, first, last) { reads_on(book, view, first, last) }
}

proof fn reads_only_lines(book: Logbook, view: Screen, count: Int) {
  require book.changed.size == view.rows.size, 0 <= count <= view.rows.size
  claim every entry in read_down(book.head, view, book.changed, count).0 {
    book.has_line(entry.text, view)
  }

  if count > 0 {
    first = line_start(view, count - 1)
    reads_only_lines(book, view, count - 1)
    reads_on(book, view, first, count - 1)
  }
}
