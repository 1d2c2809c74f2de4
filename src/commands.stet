// What each command does, once its arguments have been read.
import io
import time
import ./blocks { Block, Event, Recorder }
import ./cast
import ./logbooks
import ./logs { Line, Logger }
import ./recordings { Header, Recording }
import ./screen { Screen }
import ./search { Phrase, Search }
import ./sightings { Sighting }
import ./terminal { Terminal }
import ./times { Time }
import ./transcripts { Transcript }

pub type Refusal =
  | bad_line(number: Int, problem: cast.Problem)
  | output_is_input
  | not_a_time(Text)
  | not_a_phrase
  | no_clock
  | excerpt_ends_before_start
  | log_ends_before_start
  | outside(start: Time, end: Time)

// Each block that's saved goes through this, so that claims can name it.
fn keep(block: Block, add: fn(Block) fails io.Error) { add(block) }

// Whether `next` is where the next block belongs, in a recording that begins at `start`.
spec fn is_kept_until(start: Int, next: Int) -> Bool {
  if keep called { last keep(block, _) returned _ and next == block.end + 1 } else { next == start }
}

// Records the lines after the header, and sets `first_skip`. Returns the session that they hold,
// for the claims.
fn add_session(
  edit input: io.Reader,
  edit parser: cast.Parser,
  spacing: Size?,
  edit first_skip: Time?,
  add: fn(Block) fails io.Error,
) -> ProofOnly<Transcript> {
  claim if succeeds {
    result.start == 0
      and result.end == parser.now
      and result.initial == Terminal(old parser.columns, old parser.rows)
      and result.events == events_read()
  }

  // The blocks cover that session from its start to its end, and each holds its own span of it.
  claim before keep(block, _) { is_kept_until(0, block.start) }
  claim if succeeds {
    is_kept_until(0, result.end + 1) and every keep(block, _) returned _ { result.has_part(block) }
  }

  initial = Terminal(parser.columns, parser.rows)
  var recorder = Recorder(initial, spacing), line_number = 1
  while input.read_line() is some(line) {
    // The recorder has been given every event that was read.
    invariant recorder.initial == initial and recorder.session == events_read()
    invariant is_kept_until(0, recorder.block.start)
    invariant every keep(block, _) returned _ { recorder.has_closed(block) }

    line_number += 1
    event = parser.read(line) catch problem { fail Refusal.bad_line(line_number, problem) }
    if recorder.add(event else continue) is some(block) { keep(block, add) }
  }

  first_skip = recorder.first_skip
  spec session = Transcript { start: 0, end: parser.now, initial, events: recorder.session }
  keep(recorder.finish(parser.now), add)
  proof_only(session)
}

spec fn events_read() -> [Event] {
  cast.Parser.read.calls.flat_map(call => if call.result is some(some(event)) {
    [event]
  } else {
    []
  })
}

// If it skipped a control that may have left the screens wrong, it returns the time of the first.
pub fn import_cast(take input: io.Reader, out: Path, spacing: Size?) -> Time? {
  first_line = input.read_line() else fail Refusal.bad_line(1, :bad_header)
  var parser = cast.Parser(first_line) catch problem { fail Refusal.bad_line(1, problem) }
  var first_skip: Time? = none
  recordings.save(out, Header { began: parser.began }, add => {
    _ = add_session(edit input, edit parser, spacing, edit first_skip, add)
  })

  first_skip
}

// Turns what the user wrote into a time that the recording covers.
pub fn resolve(recording: Recording, text: Str) -> Time {
  elapsed = match times.parse(text) else fail Refusal.not_a_time(text) {
    :start => recording.start()
    :end => recording.end()
    :elapsed(elapsed) => elapsed
    :clock(moment) => (moment - (recording.header.began else fail Refusal.no_clock)).micros()
  }

  if not (recording.start() <= elapsed <= recording.end()) {
    fail Refusal.outside(recording.start(), recording.end())
  }

  elapsed
}

fn clock_text(began: Moment, elapsed: Time) -> Text { time.format(began + 1us * elapsed) }

pub fn info(recording: Recording) -> Text {
  var text = ""
  for (label, elapsed) in [("start", recording.start()), ("end", recording.end())] {
    text.add("{label}: {times.format(elapsed)}")
    if recording.header.began is some(began) { text.add(" ({clock_text(began, elapsed)})") }
    text.push('\n')
  }

  text + "snapshots: {recording.block_count()}\n"
}

// Uses no snapshot but the first.
fn replay_from_start(recording: Recording, at: Time) -> Terminal {
  claim every session: Transcript {
    if succeeds and recording.holds(session) { result == session.state_at(at) }
  }

  var state = recording.block_at(recording.start()).snapshot
  var reader = recording.read_span(recording.start(), at)
  while reader.next() is some(block) {
    invariant every session: Transcript {
      if recording.holds(session) { state == session.state_at(min(reader.unread - 1, at)) }
    }

    proof transcripts.a_block_continues_a_replay(block, at)
    state = blocks.replay(state, block.events, at)
  }

  state
}

fn jump(recording: Recording, at: Time) -> Terminal {
  claim every session: Transcript {
    if succeeds and recording.holds(session) { result == session.state_at(at) }
  }

  block = recording.block_at(at)
  proof transcripts.a_block_continues_a_replay(block, at)
  block.state_at(at)
}

pub fn show(recording: Recording, at: Time, replays: Bool) -> Text {
  claim fails == recordings.has_read_failed()

  // A jump and a replay both print the screen that the session had at that time.
  claim every session: Transcript {
    if succeeds and recording.holds(session) { result == session.state_at(at).screen.text() }
  }

  state = if replays { replay_from_start(recording, at) } else { jump(recording, at) }
  state.screen.text()
}

// The main screen as it first comes into view within a span, or a blank one if it never does.
fn returning_screen(recording: Recording, from: Time, to: Time) -> Screen {
  claim every session: Transcript {
    if succeeds and recording.holds(session) { result == session.span(from, to).returning_screen() }
  }

  var reader = recording.read_span(from, to)
  while reader.next() is some(block) {
    invariant every session: Transcript {
      if recording.holds(session) and reader.unread > from {
        session.span(from, to).main_screen_by(min(reader.unread - 1, to)) is none
      }
    }

    part = block.clipped(from, to)
    proof transcripts.clipping_gives_a_part(block, from, to)
    proof transcripts.looks_on(part)

    if part.first_main_screen() is some(main) { return main }
  }

  terminal.no_screen
}

// If the excerpt begins on the alternate screen, each snapshot until that closes has the main
// screen from before the excerpt. Those get only what comes back of it.
fn add_excerpt(recording: Recording, from: Time, to: Time, add: fn(Block) fails io.Error) {
  // The blocks cover the excerpt from its start to its end, with no gap or overlap.
  claim before keep(block, _) { is_kept_until(from, block.start) }
  claim if succeeds { is_kept_until(from, to + 1) }

  // They hold the excerpt, and nothing else of the session.
  claim before keep(block, _) {
    every session: Transcript {
      if recording.holds(session) { session.excerpt(from, to).has_part(block) }
    }
  }

  var reader = recording.read_span(from, to), returning: Screen? = none
  while reader.next() is some(block) {
    invariant is_kept_until(from, min(reader.unread, to + 1))
    invariant if reader.unread == from { returning is none }
    invariant every session: Transcript {
      if recording.holds(session) and from < reader.unread <= to {
        span = session.span(from, to)
        returning
          == if span.main_screen_by(reader.unread - 1) is none {
            some(span.returning_screen())
          } else {
            none
          }
      }
    }

    proof transcripts.clipping_gives_a_part(block, from, to)
    var part = block.clipped(from, to)
    proof transcripts.looks_on(part)
    proof transcripts.settling_gives_a_part(part)
    if part.start == from and part.snapshot.is_alternate() {
      returning = returning_screen(recording, from, to)
    }

    if returning is some(main) {
      has_returned = part.first_main_screen() is not none
      part = part.settled(main)
      if has_returned { returning = none }
    }

    keep(part, add)
  }
}

// The excerpt keeps the session's own times, so a time means the same moment in both files.
pub fn cut(recording: Recording, from: Time, to: Time, out: Path) {
  if from > to { fail Refusal.excerpt_ends_before_start }
  recordings.save(out, recording.header, add => add_excerpt(recording, from, to, add))
}

fn sightings_of(recording: Recording, phrase: Phrase) -> List<Sighting> {
  claim fails == recordings.has_read_failed()
  claim if succeeds { sightings.are_in_order(result) }
  claim every session: Transcript {
    if succeeds and recording.holds(session) {
      every time: Time {
        phrase.is_reported_rightly(result, session.initial, session.events, session.start, time)
      }
    }
  }

  start = recording.start()
  var searcher = Search(phrase, recording.block_at(start).snapshot, start)
  var reader = recording.read_span(start, recording.end())
  while reader.next() is some(block) {
    invariant every session: Transcript {
      if recording.holds(session) {
        searcher.initial == session.initial
          and reader.unread <= session.end + 1
          and searcher.session == session.events_until(reader.unread - 1)
      }
    }

    proof transcripts.a_block_continues_a_replay(block, block.end)
    searcher.add_all(block.events)
  }

  searcher.finish()
}

fn clock_start(recording: Recording, uses_clock: Bool) -> Moment? {
  if uses_clock { recording.header.began else fail Refusal.no_clock } else { none }
}

fn time_text(began: Moment?, elapsed: Time) -> Text {
  if began is some(moment) { clock_text(moment, elapsed) } else { times.format(elapsed) }
}

// Returns a line for each time that the phrase was on the screen.
pub fn find(recording: Recording, text: Str, uses_clock: Bool) -> Text {
  phrase = Phrase.parse(text) else fail Refusal.not_a_phrase
  began = clock_start(recording, uses_clock)
  var lines = ""
  for sighting in sightings_of(recording, phrase) {
    lines.add(match sighting {
      :shown(from, some(until)) => "{time_text(began, from)} until {time_text(began, until)}\n"
      :shown(from, none) => "{time_text(began, from)} until the end\n"
      :in_passing(at) => "{time_text(began, at)} in passing\n"
    })
  }

  lines
}

// Logs the events up to and including `to`. If there's a `from`, they also have to be later than
// it.
fn log_events(
  recording: Recording,
  edit logger: Logger,
  events: [Event],
  from: Time?,
  to: Time,
  emit: fn(Line) fails io.Error,
) {
  claim if succeeds { logger.logged == old logger.logged + logs.lines_given() }
  claim if succeeds {
    logger.progress() == (old logger).progress().after(transcripts.logged_events(events, from, to))
  }

  for at, event in events {
    // The prover finds these by itself, but slowly.
    invariant logger.logged == old logger.logged + logs.lines_given()
    invariant logger.progress()
      == (old logger).progress().after(transcripts.logged_events(events[..at], from, to))

    recording.check_canceled()
    has_begun = from is not some(start) or start < event.time
    if has_begun and event.time <= to { logger.add(event, emit) }
  }
}

// Without `from`, the log has even the events at the recording's start. With it, those at that
// time only make the first screen, as they do in an excerpt.
fn add_log(recording: Recording, from: Time?, to: Time, emit: fn(Line) fails io.Error) {
  claim every session: Transcript {
    if succeeds and recording.holds(session) {
      logs.entries_of(logs.lines_given()) == logbooks.log_of(session.logged_span(from, to))
    }
  }

  // Damage stops it somewhere in that same log.
  claim every session: Transcript {
    if recordings.has_read_failed() and recording.holds(session) {
      logs.entries_of(logs.lines_given())
        .is_prefix_of(logbooks.log_of(session.logged_span(from, to)))
    }
  }

  start = from else recording.start()
  initial = if from is none { recording.block_at(start).snapshot } else { jump(recording, start) }
  var logger = Logger(initial, start), reader = recording.read_span(start, to)
  while reader.next() is some(block) {
    invariant logger.logged == logs.lines_given() and not recordings.has_read_failed()
    invariant every session: Transcript {
      if recording.holds(session) {
        span = session.logged_span(from, to)
        logger.progress() == logbooks.progress_by(span, reader.unread - 1)
          and logger.book().entries.is_prefix_of(logbooks.log_of(span))
      }
    }

    log_events(recording, edit logger, block.events, from, to, emit)
    proof logbooks.a_block_continues_a_log(block, from, to)
    proof logbooks.a_log_only_grows(from, to, block.end)
  }

  logger.finish(emit)
}

// What comes before the text of each line in a log.
pub type Stamp = elapsed | clock | omitted

fn line_text(line: Line, stamp: Stamp, began: Moment?) -> Text {
  // It has no control character but the newline that ends it.
  spec chars = result.char_list()
  claim chars.last() == '\n' and logs.is_printable(chars[..chars.size - 1])

  if stamp == :omitted { "{line.text}\n" } else { "{time_text(began, line.time)} {line.text}\n" }
}

// Passes the log to `write` a whole line at a time.
pub fn log(
  recording: Recording,
  from: Time?,
  to: Time,
  stamp: Stamp,
  write: fn([u8]) fails io.Error,
) {
  if from is some(start) and start > to { fail Refusal.log_ends_before_start }
  began = clock_start(recording, stamp == :clock)
  add_log(recording, from, to, line => {
    recording.check_canceled()  // One event can make a long log.
    write(line_text(line, stamp, began))
  })
}

fn add_copy(recording: Recording, add: fn(Block) fails io.Error) {
  // No block is lost or changed.
  claim before keep(block, _) { is_kept_until(recording.start(), block.start) }
  claim if succeeds {
    last keep(block, _) returned _ and block.end >= recording.end()
  }

  claim before keep(block, _) {
    last recordings.BlockReader.next returned found and found == block
  }

  var reader = recording.read_span(recording.start(), recording.end())
  while reader.next() is some(block) {
    invariant is_kept_until(recording.start(), reader.unread)

    keep(block, add)
  }
}

// Saves the undamaged start of a recording with a new index. If the rest was lost, it returns the
// last time that was saved.
pub fn salvage(path: Path, out: Path) -> Time? {
  (recording, is_complete) = recordings.salvage(path)
  recordings.save(out, recording.header, add => add_copy(recording, add))
  if is_complete { none } else { recording.end() }
}
