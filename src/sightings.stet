// Turns the moments at which a phrase was seen into the spans that `find` reports.
import ./times { Time }

// `until` is the first time at which the phrase was gone, or none if it stayed to the end. A phrase
// is seen in passing if it came and went in output that all has the same time.
pub type Sighting = shown(from: Time, until: Time?) | in_passing(Time)

spec fn Sighting.first_time(self) -> Int {
  match self {
    :shown(from, _) => from
    :in_passing(at) => at
  }
}

spec fn Sighting.is_over_before(self, time: Int) -> Bool {
  match self {
    :shown(from, until) => until is some(end) and from < end < time
    :in_passing(at) => at < time
  }
}

spec fn Sighting.covers(self, time: Int) -> Bool {
  self is :shown(from, until) and from <= time and (until is not some(end) or time < end)
}

// Whether these sightings say that the phrase was on the screen at a time.
pub spec fn cover(found: [Sighting], time: Int) -> Bool {
  any sighting in found { sighting.covers(time) }
}

// No span is empty, and each sighting is over before the next, so no stay is reported twice or in
// two parts.
pub spec fn are_in_order(found: [Sighting]) -> Bool {
  (every sighting in found { sighting is not :shown(from, some(until)) or from < until })
    and every i in 1..found.size { found[i - 1].is_over_before(found[i].first_time()) }
}

pub type Timeline { over: List<Sighting> = [], shown_since: Time? = none }
  claim are_in_order(@over)
  claim if @shown_since is some(from) {
    every sighting in @over { sighting.is_over_before(from) }
  }

pub spec fn Timeline.so_far(self) -> [Sighting] {
  if @shown_since is some(from) { @over + [:shown(from, none)] } else { @over }
}

// Whether all that has been recorded happened before a time.
pub spec fn Timeline.is_before(self, time: Int) -> Bool {
  (@shown_since is not some(from) or from < time)
    and every sighting in @over { sighting.is_over_before(time) }
}

pub fn Timeline.new() -> Timeline { Timeline {} }

// Whether this is the timeline `earlier`, with one more moment at which the phrase was seen.
pub spec fn Timeline.extends(self, earlier: Timeline, now: Time, is_shown: Bool) -> Bool {
  (found, had) = (@so_far(), earlier.so_far())
  has_passed = not is_shown and not cover(had, now - 1)
  @is_before(now + 1)
    and (every time: Int {
      cover(found, time) == if time < now { cover(had, time) } else { is_shown }
    })
    and every time: Time {
      found.has(:in_passing(time))
        == if time == now { has_passed } else { had.has(:in_passing(time)) }
    }
}

// Records that the phrase was seen at `now`, and whether it was still there afterward.
pub fn Timeline.record(edit self, now: Time, is_shown: Bool) {
  proved require @is_before(now)
  claim @extends(old self, now, is_shown)

  if is_shown {
    @shown_since = @shown_since else now
  } else if @shown_since.take() is some(from) {
    @over.push(:shown(from, now))
  } else {
    @over.push(:in_passing(now))
  }
}

pub fn Timeline.finish(take self) -> List<Sighting> {
  claim result == (old self).so_far()

  var found = take @over
  if @shown_since is some(from) { found.push(:shown(from, none)) }
  found
}
