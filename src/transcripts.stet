// A whole session, which the program never has in memory. The claims on the commands compare what
// they do, a block at a time, with this.
import ./blocks { Block, Event, between, replayed }
import ./screen { Screen }
import ./terminal { Terminal }
import ./times { Time }

pub spec data Transcript { start: Time, end: Time, initial: Terminal, events: List<Event> }

pub spec fn Transcript.is_valid(self) -> Bool {
  blocks.is_in_order(@events) and every event in @events { @start <= event.time <= @end }
}

pub spec fn Transcript.state_at(self, time: Int) -> Terminal { replayed(@initial, @events, time) }

pub spec fn Transcript.events_until(self, time: Int) -> [Event] {
  between(@events, @start - 1, time)
}

pub spec fn Transcript.has_part(self, block: Block) -> Bool {
  @is_valid()
    and @start <= block.start
    and block.end <= @end
    and block.is_part_of(@initial, @events)
}

// The terminal as it was at `from`, and what came after, up to `to`.
pub spec fn Transcript.span(self, from: Time, to: Time) -> Transcript {
  Transcript { start: from, end: to, initial: @state_at(from), events: between(@events, from, to) }
}

// What a log covers. Without `from`, that includes the events at the session's start.
pub spec fn Transcript.logged_span(self, from: Time?, to: Time) -> Transcript {
  if from is some(start) { return @span(start, to) }
  Transcript { ..self, end: to, events: @events_until(to) }
}

// Times count from 0.
const before_any_time = -1

// Those of some events that such a log covers.
pub spec fn logged_events(events: [Event], from: Time?, to: Time) -> [Event] {
  between(events, from else before_any_time, to)
}

// The main screen as it first came into view, if it had by this time.
pub spec fn Transcript.main_screen_by(self, time: Int) -> Screen? {
  blocks.first_main_screen(@initial, @events, time)
}

pub spec fn Transcript.returning_screen(self) -> Screen {
  @main_screen_by(@end) else terminal.no_screen
}

pub spec fn Transcript.settled(self) -> Transcript {
  Transcript { ..self, initial: @initial.settled(@returning_screen()) }
}

// All that an excerpt may hold: its span, with no more of a hidden main screen than comes back.
pub spec fn Transcript.excerpt(self, from: Time, to: Time) -> Transcript {
  @span(from, to).settled()
}

// An excerpt has the same screen as the original at every time that it covers, and the same
// terminal once the main screen has been in view.
pub proof fn an_excerpt_agrees(session: Transcript, from: Time, to: Time, time: Time) {
  require session.is_valid(), from <= time <= to
  claim session.excerpt(from, to).state_at(time).screen == session.state_at(time).screen
  claim session.excerpt(from, to).state_at(time)
    == if session.span(from, to).main_screen_by(time) is none {
      session.state_at(time).settled(session.span(from, to).returning_screen())
    } else {
      session.state_at(time)
    }

  span = session.span(from, to)
  blocks.a_replay_resumes(session.initial, session.events, from, to, time)
  blocks.a_span_is_in_order(session.events, from, to)
  blocks.first_main_screen_resumes(span.initial, span.events, time, to)
  blocks.replaying_settled(span.initial, span.returning_screen(), span.events, time)
}

// Cutting an excerpt again gives what cutting the original would.
pub proof fn cutting_twice(session: Transcript, start: Time, end: Time, from: Time, to: Time) {
  require session.is_valid(), start <= from <= to <= end
  claim session.excerpt(start, end).excerpt(from, to) == session.excerpt(from, to)

  (wide, narrow) = (session.span(start, end), session.span(from, to))
  an_excerpt_agrees(session, start, end, from)
  blocks.spans_overlap(session.events, start, end, from, to)
  if wide.main_screen_by(from) is none {
    blocks.a_replay_resumes(session.initial, session.events, start, end, from)
    blocks.a_span_is_in_order(session.events, start, end)
    blocks.first_main_screen_resumes(wide.initial, wide.events, from, to)
    blocks.first_main_screen_resumes(wide.initial, wide.events, to, end)
    blocks.replaying_settled(narrow.initial, wide.returning_screen(), narrow.events, to)
  }
}

pub proof fn clipping_gives_a_part(block: Block, from: Time, to: Time) {
  require from <= to, from <= block.end, block.start <= to
  claim every session: Transcript {
    if session.has_part(block) { session.span(from, to).has_part(block.clipped(from, to)) }
  } by {
    blocks.an_excerpt_stands_alone(block, session.initial, session.events, from, to)
    blocks.a_span_is_in_order(session.events, from, to)
  }
}

// The main screen can be looked for a block at a time.
pub proof fn looks_on(block: Block) {
  claim every session: Transcript {
    if session.has_part(block) {
      (earlier, found) =
        (session.main_screen_by(block.start - 1), session.main_screen_by(block.end))
      found == (earlier else blocks.first_main_screen(block.snapshot, block.events, block.end))
        and (found is none or found == session.returning_screen())
        and (block.start > session.start or earlier == block.snapshot.main_screen())
    }
  } by {
    blocks.first_main_screen_resumes(session.initial, session.events, block.start - 1, block.end)
    blocks.first_main_screen_resumes(session.initial, session.events, block.end, session.end)
  }
}

// Only the blocks that begin before the main screen has come back have to be settled.
pub proof fn settling_gives_a_part(block: Block) {
  claim every session: Transcript {
    if session.has_part(block) {
      is_hidden = session.main_screen_by(block.start - 1) is none
      session.settled()
        .has_part(if is_hidden { block.settled(session.returning_screen()) } else { block })
    }
  } by {
    blocks.first_main_screen_resumes(session.initial, session.events, block.start - 1, session.end)
    blocks.replaying_settled(
      session.initial,
      session.returning_screen(),
      session.events,
      block.start - 1,
    )
  }
}

// Nothing has happened before a session starts, and everything has by its end.
pub proof fn first_and_last(session: Transcript) {
  require session.is_valid()

  about session.is_valid()
  claim session.state_at(session.start - 1) == session.initial
  claim session.events_until(session.start - 1).is_empty()
  claim session.events_until(session.end) == session.events
}

// A block carries a replay on from where the one before it ended.
pub proof fn a_block_continues_a_replay(block: Block, time: Time) {
  require block.start <= time
  claim every session: Transcript {
    if session.has_part(block) {
      replayed(block.snapshot, block.events, time) == session.state_at(min(block.end, time))
        and session.events_until(block.start - 1) + block.events == session.events_until(block.end)
    }
  } by {
    blocks.a_replay_resumes(
      session.initial,
      session.events,
      block.start - 1,
      block.end,
      min(block.end, time),
    )
    blocks.stays_still(block.snapshot, block.events, min(block.end, time), time)
    blocks.spans_join(session.events, session.start - 1, block.start - 1, block.end)
  }
}

// A block has the next of the events that a log covers.
pub proof fn logs_on(block: Block, from: Time?, to: Time) {
  require (from else 0) <= min(block.end, to), block.start <= to
  claim every session: Transcript {
    if session.has_part(block) {
      span = session.logged_span(from, to)
      span.events_until(max(block.start, span.start) - 1) + logged_events(block.events, from, to)
        == span.events_until(block.end)
    }
  } by {
    span = session.logged_span(from, to)
    after = from else session.start - 1
    blocks.a_span_is_in_order(session.events, after, to)
    blocks.spans_join(span.events, span.start - 1, max(block.start, span.start) - 1, block.end)
    blocks.spans_overlap(session.events, after, to, max(block.start, span.start) - 1, block.end)
    blocks.spans_overlap(session.events, block.start - 1, block.end, from else before_any_time, to)
  }
}
