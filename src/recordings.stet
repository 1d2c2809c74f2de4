// The recording file. It has these parts, in order:
//
//   signature      8 bytes, of which the last says which format it is
//   header frame   when the session began
//   block frames   one or more
//   end frame      empty, and shows that the blocks weren't cut short
//   index frame    the span and the offset of each block
//   footer         8 bytes: the offset of the index frame
import bytes { Bytes }
import io
import system { Disk }
import tasks
import ./blocks { Block }
import ./formats { Controls }
import ./frames
import ./times { Time }
import ./transcripts { Transcript }

// Every file is written in the newest format, even an excerpt that keeps older controls.
const signature = formats.newest.signature

// The older formats have the same layout. Each snapshot says which controls its recording
// understands.
const readable_signatures = Controls.all.map(controls => controls.signature)

const footer_size = 8

// `began` is the time on the wall clock at time 0, if it's known.
pub data Header { began: Moment? }

data Entry { start: Time, end: Time, offset: Size } where start <= end

type Index { entries: List<Entry> }
  where not entries.is_empty(),
    every i in 1..entries.size { entries[i].start == entries[i - 1].end + 1 }

Header is Bytes { is_saved = true }
Index is Bytes { is_saved = true }

pub type Damage =
  | not_a_recording
  | bad_header
  | bad_index
  | bad_block(start: Time, end: Time)
  | no_blocks
  | incomplete(good_until: Time)
  | trailing_bytes

pub type Recording { file: io.File, pub readonly header: Header, index: Index }

fn Index.end(self) -> Time { @entries[@entries.size - 1].end }

// Returns the index frame and the footer, for an index that goes at `offset`.
fn Index.encode(self, offset: Size) -> List<u8> {
  var tail = frames.encode(:index, bytes.encode(self))
  tail.put_le64(u64(offset))
  tail
}

// Saves a recording, all or nothing. `fill` has to supply at least one block, in order and with no
// gaps.
pub fn save<E>(path: Path, header: Header, fill: fn(fn(Block) fails io.Error) fails E | io.Error) {
  io.save_with(path, write => {
    head = concat([signature, frames.encode(:header, bytes.encode(header))])
    write(head)
    var offset = head.size, entries = List<Entry>()
    fill(block => {
      // Copying blocks never waits, so this is where it notices Ctrl-C.
      if not tasks.yield_now() { fail io.error(path, :canceled) }
      frame = frames.encode(:block, bytes.encode(block))
      write(frame)
      entries.push(Entry { start: block.start, end: block.end, offset })
      offset += frame.size
    })

    end = frames.encode(:end, [])
    write(end)
    write(Index { entries }.encode(offset + end.size))
  })
}

// Returns the header, and the offset of the first block.
fn read_header(file: io.File) -> (Header, Size) {
  start = file.read_exact(0, signature.size) else fail Damage.not_a_recording
  if not readable_signatures.any(known => start == known.bytes) { fail Damage.not_a_recording }
  frame = frames.read(file, signature.size) else fail Damage.bad_header
  if frame.kind != :header { fail Damage.bad_header }
  (bytes.try_decode<Header>(frame.payload) else fail Damage.bad_header, frame.next)
}

fn read_index(file: io.File) -> Index? {
  footer_offset = try Size.of(file.size() - footer_size)
  footer = try file.read_exact(footer_offset, footer_size)
  frame = try frames.read(file, try Size.of(try footer.le64(0)))
  if frame.kind != :index or frame.next != footer_offset { return none }
  bytes.try_decode<Index>(frame.payload)
}

fn decode_block(frame: frames.Frame) -> Block? {
  if frame.kind != :block { return none }
  bytes.try_decode<Block>(frame.payload)
}

// Reads only the header and the index.
pub fn open(path: Path) -> Recording {
  file = io.open(path)
  (header, _) = read_header(file)
  index = read_index(file) else fail Damage.bad_index
  Recording { file, header, index }
}

pub fn Recording.start(self) -> Time { @index.entries[0].start }
pub fn Recording.end(self) -> Time { @index.end() }
pub fn Recording.block_count(self) -> Size { @index.entries.size }

// Replaying never waits, so a long replay calls this to notice Ctrl-C.
pub fn Recording.check_canceled(self) {
  if not tasks.yield_now() { fail @file.error(:canceled) }
}

fn Recording.read_block(self, entry: Entry) -> Block {
  if frames.read(@file, entry.offset) is some(frame)
      and decode_block(frame) is some(block)
      and block.start == entry.start
      and block.end == entry.end {
    return block
  }

  fail Damage.bad_block(entry.start, entry.end)
}

// Whether all that has been read of this recording is what it would hold for this session. A proof
// can't know what's on the disk, so this is the condition of each claim about a command.
pub spec fn Recording.holds(self, session: Transcript) -> Bool {
  session.is_valid()
    and session.start == @start()
    and session.end == @end()
    and every Recording.read_block(_, _) returned block { session.has_part(block) }
}

pub spec fn has_read_failed() -> Bool { Recording.read_block failed _ }

// The position in the index of the block that covers `time`.
fn Recording.locate(self, time: Time) -> Size {
  claim if @start() <= time <= @end() {
    @index.entries.get(result) is some(entry) and entry.start <= time <= entry.end
  }

  @index.entries.partition_point(entry => entry.end < time)
}

pub fn Recording.block_at(self, time: Time) -> Block {
  require @start() <= time <= @end()
  claim if succeeds { result.start <= time <= result.end }

  @read_block(@index.entries[@locate(time)])
}

// Reads the blocks that overlap a span, in order, with one in memory at a time. `unread` is the
// first time in the span that no block has covered yet.
pub type BlockReader {
  recording: read Recording,
  position: Size,
  pub readonly from: Time,
  pub readonly to: Time,
  pub readonly unread: Int,
}
  claim @from <= @unread and @to <= @recording.end()
  claim if @unread <= @to {
    @recording.index.entries.get(@position) is some(entry)
      and max(entry.start, @from) == @unread
      and @unread <= entry.end
  }

pub fn Recording.read_span(self, from: Time, to: Time) -> BlockReader {
  require @start() <= from <= to <= @end()
  claim result.from == from and result.to == to and result.unread == from

  BlockReader { recording: self, position: @locate(from), from, to, unread: from }
}

pub fn BlockReader.next(edit self) -> Block? {
  claim @from == old @from and @to == old @to

  // No block of the span is skipped or repeated, and none outside it is returned.
  claim if succeeds { (result is none) == (old @unread > @to) }
  claim if succeeds and result is some(block) {
    max(block.start, @from) == old @unread and old @unread <= block.end and @unread == block.end + 1
  }

  if @unread > @to { return none }
  block = @recording.read_block(@recording.index.entries[@position])
  @position += 1
  @unread = block.end + 1
  block
}

// Whether the end frame has been found, and it and every frame that was read lie before `offset`.
spec fn is_past_the_blocks(offset: Int) -> Bool {
  (any frames.read(_, _) returned found { found is some(frame) and frame.kind == :end })
    and every frames.read(_, _) returned found { found is not some(frame) or frame.next <= offset }
}

// Reads blocks from `first` for as long as each is whole and continues the one before. Returns
// their index, and the offset at which it belongs, or none if they didn't reach the end frame.
fn scan(file: io.File, first: Size) -> (Index, Size?) {
  claim if succeeds and result.1 is some(end) { first <= end and is_past_the_blocks(end) }

  var entries = List<Entry>(), offset = first, index_offset: Size? = none
  while frames.read(file, offset) is some(frame) {
    invariant first <= offset and index_offset is none
    invariant every frames.read(_, _) returned found {
      found is not some(earlier) or earlier.next <= offset
    }

    if frame.kind == :end { index_offset = frame.next }
    block = decode_block(frame) else break
    if entries.last() is some(previous) and block.start != previous.end + 1 { break }
    entries.push(Entry { start: block.start, end: block.end, offset })
    offset = frame.next
  }

  if entries.is_empty() { fail Damage.no_blocks }
  (Index { entries }, index_offset)
}

// Opens as much of a recording as is undamaged from its start, without using its index. Also
// returns whether that's all of it.
pub fn salvage(path: Path) -> (Recording, Bool) {
  file = io.open(path)
  (header, first) = read_header(file)
  (index, index_offset) = scan(file, first)
  (Recording { file, header, index }, index_offset is not none)
}

// Whether `found` can be what's left of an index, and not other data. An index that's damaged keeps
// its size. One that's cut short keeps its bytes, apart from any that a torn write left as zeros.
fn is_remains_of(tail: [u8], found: [u8]) -> Bool {
  require found.size <= tail.size

  (every at, byte in found { byte == tail[at] or byte == 0 })
    or (found.size == tail.size and not readable_signatures.any(known => found.contains(known)))
}

// Writes the index in place, and only ever after the end frame, so a crash can't harm the blocks.
// It refuses a file that it could only mend by dropping bytes, which may be someone's only copy.
pub fn rebuild_index(path: Path) {
  claim before io.File.write_at(_, at, _) { is_past_the_blocks(at) }
  claim before Disk.truncate_and_reopen(_, at) { is_past_the_blocks(at) }
  claim never uses files except [
    files.read,
    io.open_to_write,
    io.File.write_at,
    io.File.sync,
    Disk.truncate_and_reopen,
  ]

  file = io.open_to_write(path, create: false)
  (_, first) = read_header(file)
  (index, index_offset) = scan(file, first)
  offset = index_offset else fail Damage.incomplete(index.end())
  tail = index.encode(offset)
  size = Size.of(file.size() - offset) else fail file.error(:changed)
  if size > tail.size { fail Damage.trailing_bytes }
  found = file.read_exact(offset, size) else fail file.error(:changed)
  if not is_remains_of(tail, found) { fail Damage.trailing_bytes }
  (if found == tail { file.sync() } else { write_tail(file, offset, tail) }) catch e {
    // The file was open, so it can only be missing because another took its name.
    fail if e.reason is :missing { file.error(:changed) } else { e }
  }
}

fn write_tail(file: io.File, offset: Size, tail: [u8]) {
  file.write_at(offset, tail)
  file.sync() catch e {
    // Bytes that failed to sync still read back, and the next run would take them for saved.
    _ = Disk.truncate_and_reopen(file.handle, offset)
    fail e
  }
}
