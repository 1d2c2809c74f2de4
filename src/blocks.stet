// A recording is a run of blocks. Each has a snapshot and the events after it, and can show any
// time in its own span without the others.
import bytes { Bytes }
import ./screen { Extent, Screen }
import ./terminal { Terminal }
import ./times { Time }

part proofs/replays, proofs/returns

pub type Change = output(Text) | resize(columns: Extent, rows: Extent)
pub data Event { time: Time, change: Change }

// Covers the times from `start` to `end`, inclusive. The next block starts a microsecond later, so
// events with the same time are never in different blocks.
pub type Block {
  pub readonly start: Time,
  pub readonly end: Time,
  pub readonly snapshot: Terminal,
  pub readonly events: List<Event> = [],
}
  claim @start <= @end
  claim every event in @events { @start <= event.time <= @end }
  claim every i in 1..@events.size { @events[i - 1].time <= @events[i].time }

pub Block is Bytes { is_saved = true }

// A block, with its snapshot, reads back exactly as it was saved.
pub proof fn reads_back(block: Block) {
  claim bytes.try_decode<Block>(bytes.encode(block)) == block
}

pub spec fn changed(state: Terminal, change: Change) -> Terminal {
  match change {
    :output(text) => state.after(text.char_list())
    :resize(columns, rows) => state.resized(columns, rows)
  }
}

// Returns whether a control was skipped that may have left the screen wrong.
fn apply(edit state: Terminal, change: Change) -> Bool {
  claim state == changed(old state, change)

  match change {
    :output(text) => state.write(text)
    :resize(columns, rows) => {
      state.resize(columns, rows)
      false
    }
  }
}

// What it means to replay a session: start from `initial`, and apply each event that has happened
// by `time`, in order.
pub spec fn replayed(initial: Terminal, events: [Event], time: Int) -> Terminal {
  last = events.last() else return initial
  before = replayed(initial, events[..events.size - 1], time)
  if last.time <= time { changed(before, last.change) } else { before }
}

pub fn replay(take state: Terminal, events: [Event], time: Time) -> Terminal {
  claim result == replayed(old state, events, time)

  for event in events {
    if event.time <= time { _ = apply(edit state, event.change) }
  }

  state
}

pub fn Block.state_at(self, time: Time) -> Terminal {
  claim result == replayed(@snapshot, @events, time)

  replay(@snapshot, @events, time)
}

pub spec fn is_in_order(events: [Event]) -> Bool {
  every i in 1..events.size { events[i - 1].time <= events[i].time }
}

// The events after `from`, up to and including `to`.
pub spec fn between(events: [Event], from: Int, to: Int) -> [Event] {
  events.filter(event => from < event.time <= to)
}

// Whether this block holds exactly its own span of a session. Jumping into it then gives the same
// terminal as replaying the whole session, by `transcripts.a_block_continues_a_replay`.
pub spec fn Block.is_part_of(self, initial: Terminal, session: [Event]) -> Bool {
  @snapshot == replayed(initial, session, @start - 1)
    and @events == between(session, @start - 1, @end)
}

// An excerpt is the recording of a session of its own, which has only the terminal at `from` and
// the events up to `to`. So the same goes for an excerpt of an excerpt.
pub proof fn an_excerpt_stands_alone(
  block: Block,
  initial: Terminal,
  session: [Event],
  from: Time,
  to: Time,
) {
  require is_in_order(session), block.is_part_of(initial, session)
  require from <= to, from <= block.end, block.start <= to
  claim block.clipped(from, to)
    .is_part_of(replayed(initial, session, from), between(session, from, to))

  spans_overlap(session, block.start - 1, block.end, from, to)
  if from < block.start {
    not_begun(block.snapshot, block.events, from)
    a_replay_resumes(initial, session, from, to, block.start - 1)
  } else {
    a_replay_resumes(initial, session, block.start - 1, block.end, from)
  }
}

// Returns the part of this block that belongs in an excerpt. Everything up to and including `from`
// is folded into a new snapshot, so only what's on the screen at that time survives, and any main
// screen that's set aside. `settled` takes that out.
pub fn Block.clipped(self, from: Time, to: Time) -> Block {
  require from <= to, from <= @end, @start <= to
  claim result.start == max(@start, from) and result.end == min(@end, to)

  // It holds no output from outside the excerpt, and no terminal from before it.
  claim every event in result.events { from < event.time <= to }
  claim result.snapshot == replayed(@snapshot, @events, from)
  claim result.events == between(@events, from, to)

  Block {
    start: max(@start, from),
    end: min(@end, to),
    snapshot: @state_at(from),
    events: @events.filter(event => from < event.time <= to),
  }
}

spec fn main_screen_during(state: Terminal, change: Change) -> Screen? {
  match change {
    :output(text) => state.first_main_screen(text.char_list())
    :resize(columns, rows) => state.resized(columns, rows).main_screen()
  }
}

// The first main screen that's showing, at the start or at any point in the events up to `time`.
pub spec fn first_main_screen(initial: Terminal, events: [Event], time: Int) -> Screen? {
  claim if result is none { replayed(initial, events, time).is_alternate() }
  claim if not initial.is_alternate() { result == initial.screen }
  claim if every event in events { time < event.time } { result == initial.main_screen() }

  last = events.last() else return initial.main_screen()
  earlier = events[..events.size - 1]
  if first_main_screen(initial, earlier, time) is some(main) { return main }
  if last.time > time { return none }
  main_screen_during(replayed(initial, earlier, time), last.change)
}

// Returns none if the alternate screen is showing all through this block.
pub fn Block.first_main_screen(self) -> Screen? {
  claim result == first_main_screen(@snapshot, @events, @end)

  var state = copy @snapshot
  for at, event in @events {
    invariant if state.is_alternate() { state == replayed(@snapshot, @events[..at], @end) }

    if not state.is_alternate() { continue }
    match event.change {
      :output(text) => state.write_while_alternate(text)
      :resize(columns, rows) => state.resize(columns, rows)
    }
  }

  state.main_screen()
}

pub fn Block.settled(take self, main: Screen) -> Block {
  @snapshot = @snapshot.settled(main)
  self
}

// Groups a session's events into blocks. `spacing` is how many bytes of events come between
// snapshots, or none to choose that from the screen's size.
pub type Recorder {
  pub readonly block: Block,
  state: Terminal,
  block_bytes: Size = 0,
  spacing: Size?,
  pub readonly first_skip: Time? = none,  // from when the screens may be wrong
  pub readonly initial: ProofOnly<Terminal>,
  pub readonly session: ProofOnly<List<Event>> = proof_only([]),
}
  claim is_in_order(@session) and every event in @session { event.time <= @block.end }
  claim @block.is_part_of(@initial, @session)
  claim every time: Time {
    if time >= @block.start {
      replayed(@block.snapshot, @block.events, time) == replayed(@initial, @session, time)
    }
  }
  claim every time: Time {
    if time >= @block.end { @state == replayed(@initial, @session, time) }
  }

pub fn Recorder.new(initial: Terminal, spacing: Size?) -> Recorder {
  claim result.initial == initial and result.session.is_empty() and result.block.start == 0

  block = Block { start: 0, end: 0, snapshot: initial }
  Recorder { block, state: initial, spacing, initial: proof_only(initial) }
}

// The time of the latest event.
pub fn Recorder.now(self) -> Time { @block.end }

// Roughly what an event takes in the file.
fn Event.stored_size(self) -> Int {
  match @change {
    :output(text) => 8 + text.size
    :resize(_, _) => 12
  }
}

// By default, snapshots of a full screen take about an eighth as much room as the events.
fn Recorder.is_snapshot_due(self) -> Bool {
  cells = @state.screen.columns * @state.screen.rows.size
  @block_bytes >= (@spacing else max(8 * cells, 4096))
}

pub spec fn Recorder.has_closed(self, block: Block) -> Bool {
  block.end < @block.start and block.is_part_of(@initial, @session)
}

// Returns the block that this event closed, if it closed one.
pub fn Recorder.add(edit self, event: Event) -> Block? {
  require event.time >= @now()
  claim @initial == old @initial and @session == old @session + [event] and @now() == event.time
  claim if result is some(block) { @has_closed(block) }
  claim every block: Block {
    if (old self).has_closed(block) { @has_closed(block) }
  }

  // Every time is in exactly one block, and no later event can fall in one that's closed.
  claim match result {
    some(block) => block.start == old @block.start and @block.start == block.end + 1
    none => @block.start == old @block.start
  }

  proof spans_join(@session, @block.start - 1, @block.end, event.time)
  var closed: Block? = none
  if event.time > @block.end and @is_snapshot_due() {
    proof spans_join(@session, @block.start - 1, @block.end, event.time - 1)
    @block.end = event.time - 1
    closed = replace(edit @block, Block { start: event.time, end: event.time, snapshot: @state })
    @block_bytes = 0
  }

  @block.end = event.time
  @block.events.push(event)
  @block_bytes += event.stored_size()
  if apply(edit @state, event.change) { @first_skip = @first_skip else event.time }
  @session = proof_only(@session + [event])
  closed
}

// Returns the last block, for a session that lasted until `end`.
pub fn Recorder.finish(take self, end: Time) -> Block {
  require end >= @now()
  claim result.is_part_of(old @initial, old @session)
  claim result.start == old @block.start and result.end == end

  proof spans_join(@session, @block.start - 1, @block.end, end)
  Block { ..@block, end }
}
