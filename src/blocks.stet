// A recording is a run of blocks. Each has a snapshot and the events after it, and can show any
// time in its own span without the others.
import bytes { Bytes }
import ./screen { Extent }
import ./terminal { Terminal }
import ./times { Time }

pub type Change = output(Text) | resize(columns: Extent, rows: Extent)
pub data Event { time: Time, change: Change }

// Covers the times from `start` to `end`, inclusive. The next block starts a microsecond later, so
// events with the same time are never in different blocks.
pub type Block {
  pub readonly start: Time,
  pub readonly end: Time,
  pub readonly snapshot: Terminal,
  pub readonly events: List<Event> = [],
}
  claim @start <= @end
  claim every event in @events { @start <= event.time <= @end }
  claim every i in 1..@events.size { @events[i - 1].time <= @events[i].time }

pub Block is Bytes { is_saved = true }

fn applied(take state: Terminal, change: Change) -> Terminal {
  match change {
    :output(text) => state.write(text)
    :resize(columns, rows) => state.resize(columns, rows)
  }

  state
}

// Applies every event up to and including `time`.
pub fn replay(take state: Terminal, events: [Event], time: Time) -> Terminal {
  for event in events {
    if event.time <= time { state = applied(state, event.change) }
  }

  state
}

pub fn Block.state_at(self, time: Time) -> Terminal { replay(@snapshot, @events, time) }

// Returns the part of this block that belongs in an excerpt. Everything up to and including `from`
// is folded into a new snapshot, so only what's on the screen at that time survives.
pub fn Block.clipped(self, from: Time, to: Time) -> Block {
  require from <= to, from <= @end, @start <= to

  Block {
    start: max(@start, from),
    end: min(@end, to),
    snapshot: @state_at(from),
    events: @events.filter(event => from < event.time <= to),
  }
}

// Groups a session's events into blocks. `spacing` is how many bytes of events come between
// snapshots, or none to choose that from the screen's size.
pub type Recorder { block: Block, state: Terminal, block_bytes: Size = 0, spacing: Size? }

pub fn Recorder.new(initial: Terminal, spacing: Size?) -> Recorder {
  Recorder { block: Block { start: 0, end: 0, snapshot: initial }, state: initial, spacing }
}

// The time of the latest event.
pub fn Recorder.now(self) -> Time { @block.end }

// Roughly what an event takes in the file.
fn Event.stored_size(self) -> Int {
  match @change {
    :output(text) => 8 + text.size
    :resize(_, _) => 12
  }
}

// By default, snapshots of a full screen take about an eighth as much room as the events.
fn Recorder.is_snapshot_due(self) -> Bool {
  cells = @state.screen.columns * @state.screen.rows.size
  @block_bytes >= (@spacing else max(8 * cells, 4096))
}

// Returns the block that this event closed, if it closed one.
pub fn Recorder.add(edit self, event: Event) -> Block? {
  require event.time >= @now()

  var closed: Block? = none
  if event.time > @block.end and @is_snapshot_due() {
    @block.end = event.time - 1
    closed = replace(edit @block, Block { start: event.time, end: event.time, snapshot: @state })
    @block_bytes = 0
  }

  @block.end = event.time
  @block.events.push(event)
  @block_bytes += event.stored_size()
  @state = applied(@state, event.change)
  closed
}

// Returns the last block, for a session that lasted until `end`.
pub fn Recorder.finish(take self, end: Time) -> Block {
  require end >= @now()

  Block { ..@block, end }
}
