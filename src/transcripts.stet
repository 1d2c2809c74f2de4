// A whole session, which the program never has in memory. The claims on the commands compare what
// they do, a block at a time, with this.
import ./blocks { Block, Event, between, replayed }
import ./terminal { Terminal }
import ./times { Time }

pub spec data Transcript { start: Time, end: Time, initial: Terminal, events: List<Event> }

pub spec fn Transcript.is_valid(self) -> Bool {
  blocks.is_in_order(@events) and every event in @events { @start <= event.time <= @end }
}

pub spec fn Transcript.state_at(self, time: Int) -> Terminal { replayed(@initial, @events, time) }

pub spec fn Transcript.events_until(self, time: Int) -> [Event] {
  between(@events, @start - 1, time)
}

pub spec fn Transcript.has_part(self, block: Block) -> Bool {
  @is_valid()
    and @start <= block.start
    and block.end <= @end
    and block.is_part_of(@initial, @events)
}

// All that an excerpt may hold: the terminal as it was at `from`, and what came after, up to `to`.
pub spec fn Transcript.excerpt(self, from: Time, to: Time) -> Transcript {
  Transcript { start: from, end: to, initial: @state_at(from), events: between(@events, from, to) }
}

// An excerpt has the same terminal as the original at every time that it covers.
pub proof fn an_excerpt_agrees(session: Transcript, from: Time, to: Time, time: Time) {
  require session.is_valid(), from <= time <= to
  claim session.excerpt(from, to).state_at(time) == session.state_at(time)

  blocks.resumes(session.initial, session.events, from, to, time)
}

// Cutting an excerpt again gives what cutting the original would.
pub proof fn cutting_twice(session: Transcript, start: Time, end: Time, from: Time, to: Time) {
  require session.is_valid(), start <= from <= to <= end
  claim session.excerpt(start, end).excerpt(from, to) == session.excerpt(from, to)

  an_excerpt_agrees(session, start, end, from)
  blocks.spans_overlap(session.events, start, end, from, to)
}

pub proof fn clipping_gives_a_part(block: Block, from: Time, to: Time) {
  require from <= to, from <= block.end, block.start <= to
  claim every session: Transcript {
    if session.has_part(block) { session.excerpt(from, to).has_part(block.clipped(from, to)) }
  } by {
    blocks.an_excerpt_stands_alone(block, session.initial, session.events, from, to)
    blocks.a_span_is_in_order(session.events, from, to)
  }
}

// Nothing has happened before a session starts, and everything has by its end.
pub proof fn first_and_last(session: Transcript) {
  require session.is_valid()

  about session.is_valid()
  claim session.state_at(session.start - 1) == session.initial
  claim session.events_until(session.start - 1).is_empty()
  claim session.events_until(session.end) == session.events
}

// A block carries a replay on from where the one before it ended.
pub proof fn carries_on(block: Block, time: Time) {
  require block.start <= time
  claim every session: Transcript {
    if session.has_part(block) {
      replayed(block.snapshot, block.events, time) == session.state_at(min(block.end, time))
        and session.events_until(block.start - 1) + block.events == session.events_until(block.end)
    }
  } by {
    blocks.resumes(
      session.initial,
      session.events,
      block.start - 1,
      block.end,
      min(block.end, time),
    )
    blocks.stays_still(block.snapshot, block.events, min(block.end, time), time)
    blocks.spans_join(session.events, session.start - 1, block.start - 1, block.end)
  }
}
