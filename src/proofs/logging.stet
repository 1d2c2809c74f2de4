// What follows from the rules of a log.
part of logbooks

proof fn writing_keeps_entries(book: Logbook, state: Terminal, chars: [Char], now: Time) {
  claim book.entries.is_prefix_of(book.written(state, chars, now).entries)

  if not chars.is_empty() {
    writing_keeps_entries(book, state, chars[..chars.size - 1], now)
  }
}

proof fn resumes(first: Progress, done: [Event], rest: [Event]) {
  claim first.after(done).after(rest) == first.after(done + rest)

  if not rest.is_empty() { resumes(first, done, rest[..rest.size - 1]) }
}

// A block carries a log on from where the one before it ended.
pub proof fn carries_on(block: blocks.Block, from: Time?, to: Time) {
  require (from else 0) <= min(block.end, to), block.start <= to
  claim every session: Transcript {
    if session.has_part(block) {
      span = session.logged_span(from, to)
      progress_by(span, max(block.start, span.start) - 1)
          .after(blocks.between(block.events, from else -1, to))
        == progress_by(span, block.end)
    }
  } by {
    span = session.logged_span(from, to)
    transcripts.logs_on(block, from, to)
    resumes(
      outset(span),
      span.events_until(max(block.start, span.start) - 1),
      blocks.between(block.events, from else -1, to),
    )
  }
}

proof fn events_keep_entries(first: Progress, events: [Event]) {
  claim first.book.entries.is_prefix_of(first.after(events).book.entries)

  if events.last() is some(last) {
    events_keep_entries(first, events[..events.size - 1])
    earlier = first.after(events[..events.size - 1])
    if last.change is :output(text) {
      writing_keeps_entries(earlier.book, earlier.state, text.char_list(), last.time)
    }
  }
}

// What has been logged by any time is the start of the whole log.
pub proof fn a_log_only_grows(from: Time?, to: Time, time: Time) {
  claim every session: Transcript {
    span = session.logged_span(from, to)
    if session.is_valid() and span.start <= time {
      progress_by(span, time).book.entries.is_prefix_of(log_of(span))
    }
  } by {
    span = session.logged_span(from, to)
    if session.is_valid() and span.start <= time {
      blocks.a_span_is_in_order(session.events, from else (session.start - 1), to)
      transcripts.first_and_last(span)
      blocks.spans_join(span.events, span.start - 1, time, max(time, to))
      rest = blocks.between(span.events, time, max(time, to))
      resumes(outset(span), span.events_until(time), rest)
      events_keep_entries(progress_by(span, time), rest)
    }
  }
}
