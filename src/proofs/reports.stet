// What a search has reported stays true as time passes and events arrive.
part of search

// Nothing changes after the last event.
proof fn stays_quiet(phrase: Phrase, initial: Terminal, session: [Event], now: Int, later: Int) {
  require now < later, every event in session { event.time <= now }
  claim replayed(initial, session, later) == replayed(initial, session, now)
  claim replayed(initial, session, later - 1) == replayed(initial, session, now)
  claim not phrase.is_glimpsed(initial, session, later)

  if not session.is_empty() {
    stays_quiet(phrase, initial, session[..session.size - 1], now, later)
  }
}

// An event changes nothing at earlier times.
proof fn keeps_the_past(search: Search, event: Event) {
  require event.time == search.now
  claim every time: Time {
    if time < search.now {
      search.phrase.is_reported_rightly(
        search.timeline.so_far(),
        search.initial,
        search.session + [event],
        search.start,
        time,
      )
    }
  }
}

// Once the outcome of the latest events is recorded, a timeline is right about every time.
proof fn reports_every_time(search: Search, timeline: Timeline) {
  require if search.was_seen {
    timeline.extends(search.timeline, search.now, search.phrase.is_shown(search.state.screen))
  } else {
    timeline == search.timeline
  }

  claim every time: Time {
    search.phrase.is_reported_rightly(
      timeline.so_far(),
      search.initial,
      search.session,
      search.start,
      time,
    )
  } by {
    if time > search.now {
      stays_quiet(search.phrase, search.initial, search.session, search.now, time)
    }
  }
}
