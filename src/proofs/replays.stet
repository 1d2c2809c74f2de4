// How a replay can be taken apart by time, and put together again.
part of blocks

// Stopping a replay at `from` and carrying on with the later events changes nothing.
pub proof fn a_replay_resumes(initial: Terminal, events: [Event], from: Int, to: Int, time: Int) {
  require from <= time <= to
  require is_in_order(events)
  claim replayed(replayed(initial, events, from), between(events, from, to), time)
    == replayed(initial, events, time)
  claim if events.last() is some(last) and last.time <= from {
    between(events, from, to).is_empty()
  }

  if not events.is_empty() {
    a_replay_resumes(initial, events[..events.size - 1], from, to, time)
  }
}

// The events of two spans that meet are those of the whole span.
pub proof fn spans_join(events: [Event], from: Int, middle: Int, to: Int) {
  require from <= middle <= to, is_in_order(events)
  claim between(events, from, middle) + between(events, middle, to) == between(events, from, to)
  claim if events.last() is some(last) and last.time <= middle {
    between(events, middle, to).is_empty()
  }

  if not events.is_empty() { spans_join(events[..events.size - 1], from, middle, to) }
}

pub proof fn a_span_is_in_order(events: [Event], from: Int, to: Int) {
  require is_in_order(events)
  claim is_in_order(between(events, from, to))
  claim every event in between(events, from, to) {
    events.last() is some(last) and event.time <= last.time
  }

  if not events.is_empty() { a_span_is_in_order(events[..events.size - 1], from, to) }
}

pub proof fn spans_overlap(events: [Event], start: Int, end: Int, from: Int, to: Int) {
  claim between(between(events, start, end), from, to)
    == between(events, max(start, from), min(end, to))

  if not events.is_empty() {
    spans_overlap(events[..events.size - 1], start, end, from, to)
  }
}

// A terminal stays as it is while nothing arrives.
pub proof fn stays_still(initial: Terminal, events: [Event], from: Int, to: Int) {
  require from <= to, every event in events { not (from < event.time <= to) }
  claim replayed(initial, events, from) == replayed(initial, events, to)

  if not events.is_empty() { stays_still(initial, events[..events.size - 1], from, to) }
}

pub proof fn not_begun(initial: Terminal, events: [Event], time: Int) {
  require every event in events { time < event.time }
  claim replayed(initial, events, time) == initial

  if not events.is_empty() { not_begun(initial, events[..events.size - 1], time) }
}
