// What follows from the rules of a log.
part of logbooks

proof fn writing_keeps_entries(book: Logbook, state: Terminal, chars: [Char], now: Time) {
  claim book.entries.is_prefix_of(book.written(state, chars, now).entries)

  if not chars.is_empty() {
    writing_keeps_entries(book, state, chars[..chars.size - 1], now)
  }
}

proof fn a_log_resumes(first: Progress, done: [Event], rest: [Event]) {
  claim first.after(done).after(rest) == first.after(done + rest)

  if not rest.is_empty() { a_log_resumes(first, done, rest[..rest.size - 1]) }
}

// A block carries a log on from where the one before it ended.
pub proof fn a_block_continues_a_log(block: blocks.Block, from: Time?, to: Time) {
  require (from else 0) <= min(block.end, to), block.start <= to
  claim every session: Transcript {
    if session.has_part(block) {
      span = session.logged_span(from, to)
      progress_by(span, max(block.start, span.start) - 1)
          .after(transcripts.logged_events(block.events, from, to))
        == progress_by(span, block.end)
    }
  } by {
    span = session.logged_span(from, to)
    transcripts.logs_on(block, from, to)
    a_log_resumes(
      outset(span),
      span.events_until(max(block.start, span.start) - 1),
      transcripts.logged_events(block.events, from, to),
    )
  }
}

proof fn events_keep_entries(first: Progress, events: [Event]) {
  claim first.book.entries.is_prefix_of(first.after(events).book.entries)

  if events.last() is some(last) {
    events_keep_entries(first, events[..events.size - 1])
    earlier = first.after(events[..events.size - 1])
    if last.change is :output(text) {
      writing_keeps_entries(earlier.book, earlier.state, text.char_list(), last.time)
    }
  }
}

// What has been logged by any time is the start of the whole log.
pub proof fn a_log_only_grows(from: Time?, to: Time, time: Time) {
  claim every session: Transcript {
    span = session.logged_span(from, to)
    if session.is_valid() and span.start <= time {
      progress_by(span, time).book.entries.is_prefix_of(log_of(span))
    }
  } by {
    span = session.logged_span(from, to)
    if session.is_valid() and span.start <= time {
      blocks.a_span_is_in_order(session.events, from else (session.start - 1), to)
      transcripts.first_and_last(span)
      blocks.spans_join(span.events, span.start - 1, time, max(time, to))
      rest = blocks.between(span.events, time, max(time, to))
      a_log_resumes(outset(span), span.events_until(time), rest)
      events_keep_entries(progress_by(span, time), rest)
    }
  }
}

// Whether two terminals differ only in a main screen that's set aside.
spec fn looks_like(twin: Terminal, state: Terminal, main: Screen) -> Bool {
  twin == state or twin == state.settled(main)
}

proof fn logging_a_char_settled(
  book: Logbook,
  twin: Terminal,
  state: Terminal,
  main: Screen,
  char: Char,
  now: Time,
) {
  require looks_like(twin, state, main), looks_like(twin.fed(char), state.fed(char), main)
  claim book.fed(twin, char, now) == book.fed(state, char, now)

  terminal.forecasting_settled(state, main, char)
}

proof fn logging_output_settled(
  book: Logbook,
  state: Terminal,
  main: Screen,
  chars: [Char],
  now: Time,
) {
  require (state.first_main_screen(chars) else main) == main
  claim book.written(state.settled(main), chars, now) == book.written(state, chars, now)

  if chars.last() is some(last) {
    earlier = chars[..chars.size - 1]
    logging_output_settled(book, state, main, earlier, now)
    terminal.writing_settled(state, main, earlier)
    twin = state.settled(main).after(earlier)
    terminal.feeding_returns(twin, last)
    terminal.feeding_returns(state.after(earlier), last)
    logging_a_char_settled(
      book.written(state, earlier, now),
      twin,
      state.after(earlier),
      main,
      last,
      now,
    )
  }
}

proof fn logging_events_settled(first: Progress, main: Screen, events: [Event], end: Time) {
  require every event in events { event.time <= end }
  require (blocks.first_main_screen(first.state, events, end) else main) == main

  spec twin = Progress { ..first, state: first.state.settled(main) }
  claim first.after(events).state == blocks.replayed(first.state, events, end)
  claim twin.after(events).state == blocks.replayed(twin.state, events, end)
  claim twin.after(events).book == first.after(events).book

  if events.last() is some(last) {
    earlier = events[..events.size - 1]
    logging_events_settled(first, main, earlier, end)
    blocks.replaying_settled(first.state, main, earlier, end)
    Progress { state, book } = first.after(earlier)
    if blocks.first_main_screen(first.state, earlier, end) is none {
      match last.change {
        :output(text) => logging_output_settled(book, state, main, text.char_list(), last.time)
        :resize(columns, rows) => terminal.resizing_settled(state, main, columns, rows)
      }
    }
  }
}

// The log of a span is the log of the whole excerpt that's cut for it.
pub proof fn an_excerpt_has_the_same_log(session: Transcript, from: Time, to: Time) {
  require session.is_valid(), from <= to
  claim log_of(session.excerpt(from, to).logged_span(none, to))
    == log_of(session.logged_span(from, to))

  span = session.span(from, to)
  blocks.spans_overlap(session.events, from, to, from - 1, to)
  logging_events_settled(outset(span), span.returning_screen(), span.events, to)
  blocks.replaying_settled(span.initial, span.returning_screen(), span.events, to)
  prove outset(span.settled()).book == outset(span).book
}
