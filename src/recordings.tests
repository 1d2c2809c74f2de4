import system { FakeDisk }
import ./sessions { Session }

with Fs, Disk, FileInfo, FileControl = FakeDisk.new()

const header = Header { began: Moment.from_seconds(1_700_000_000) }

fn save_session(session: Session) {
  save("night", header, add => for block in session.blocks() { add(block) })
}

fn blocks_in(recording: Recording, from: Time, to: Time) -> List<Block> {
  var reader = recording.read_span(from, to), found = List<Block>()
  while reader.next() is some(block) { found.push(block) }
  found
}

fn all_blocks(recording: Recording) -> List<Block> {
  blocks_in(recording, recording.start(), recording.end())
}

fn index_offset_in(whole: [u8]) -> Int {
  Int(whole.le64(whole.size - footer_size) else panic("there's a footer"))
}

// Three blocks, of which the second begins inside a control sequence.
const sample = Session {
  columns: 3,
  rows: 2,
  steps: [
    sessions.TimedStep { step: :go_to(2, 2), cut: 3, before: 0, inside: 2 },
    sessions.TimedStep { step: :print(:long), cut: 0, before: 0, inside: 2 },
  ],
  spacing: 1,
}

test "a recording reads back, and the index finds the block for each time" (session: Session) {
  save_session(session)
  expect all_blocks(open("night")) == session.blocks()
  recording = open("night")
  expect recording.header == header
  for time, expected in session.expected_screens() {
    expect recording.block_at(time).state_at(time).screen.text() == expected
  }
}

test "a span has just the blocks that overlap it" {
  save_session(sample)
  from = each(0..=sample.end())
  to = each(from..=sample.end())
  expect blocks_in(open("night"), from, to)
    == sample.blocks().filter(block => block.start <= to and from <= block.end)
}

test "a change to any byte is reported, or else changes nothing that's read" {
  save_session(sample)
  whole = io.read("night")
  expect sample.blocks().size == 3
  flipped_bits: u8 = each(0x01, 0x80, 0xff)
  var harmless = 0
  for at in 0..whole.size {
    var damaged = copy whole
    damaged[at] ^= flipped_bits
    io.save("night", damaged)
    found = all_blocks(open("night")) catch Damage(_) { continue }
    expect found == sample.blocks()
    harmless += 1
  }

  // Only rebuilding the index reads the end frame.
  expect harmless == frames.encode(:end, []).size
}

test "a flipped bit never makes one format's signature into another's" {
  var damaged = copy each(readable_signatures).bytes
  damaged[signature.size - 1] ^= 1 << each(0..8)
  io.save("night", damaged)
  expect open("night") fails Damage.not_a_recording
}

test "a file that's cut short anywhere is refused" {
  save_session(sample)
  whole = io.read("night")
  for size in 0..whole.size {
    io.save("night", whole[..size])
    expect open("night") fails Damage(_)
  }
}

test "wherever a file is cut, it's either restored exactly or left alone" {
  save_session(sample)
  whole = io.read("night")
  index_offset = index_offset_in(whole)
  for size in 0..=whole.size {
    io.save("night", whole[..size])
    if size >= index_offset {
      rebuild_index("night")
      expect io.read("night") == whole
    } else {
      expect rebuild_index("night") fails Damage(_)
      expect io.read("night") == whole[..size]
    }
  }
}

test "wherever a file is cut, every whole block is salvaged" {
  save_session(sample)
  whole = io.read("night")
  offsets = open("night").index.entries.map(entry => entry.offset)
  ends = List.filled_by(3, i => {
    offsets[i] + frames.encode(:block, bytes.encode(sample.blocks()[i])).size
  })

  for size in offsets[0]..=whole.size {
    io.save("night", whole[..size])
    kept = ends.count(end => end <= size)
    if kept == 0 {
      expect salvage("night") fails Damage.no_blocks
      continue
    }

    (recording, is_complete) = salvage("night")
    expect all_blocks(recording) == sample.blocks()[..kept]
    expect is_complete == (size >= ends[2] + frames.encode(:end, []).size)
  }
}

test "an index is restored if it's all damaged, or if a torn write left zeros" {
  save_session(sample)
  whole = io.read("night")
  index_offset = index_offset_in(whole)
  (filler, lost) = each((u8(0xa5), 0), (u8(0), 0), (u8(0), 5))
  var damaged = copy whole[..whole.size - lost]
  damaged[index_offset..].fill(filler)
  io.save("night", damaged)
  rebuild_index("night")
  expect io.read("night") == whole
}

test "a block that was dropped whole is noticed" {
  save_session(sample)
  var file = io.read("night")
  recording = open("night")
  entries = recording.index.entries
  file.remove_range(entries[1].offset, entries[2].offset)
  io.save("night", file)
  expect rebuild_index("night") fails Damage.incomplete(1)
}

test "whichever byte is changed, a file is either restored exactly or left alone" {
  save_session(sample)
  whole = io.read("night")
  index_offset = index_offset_in(whole)
  for at in 0..whole.size {
    var damaged = copy whole
    damaged[at] ^= 0x01
    io.save("night", damaged)
    if at >= index_offset {
      rebuild_index("night")
      expect io.read("night") == whole
    } else {
      expect rebuild_index("night") fails Damage(_)
      expect io.read("night") == damaged
    }
  }
}

// Saves a session, and returns its file, less anything from none to all of its index.
fn with_index_cut(session: Session, pick: u16) -> List<u8> {
  save_session(session)
  whole = io.read("night")
  index_offset = index_offset_in(whole)
  whole[..index_offset + pick % (whole.size - index_offset + 1)]
}

test "however much of the index is left, no part of another recording is written over" (
  session: Session,
  pick: u16,
  other_size: u16,
) {
  first = with_index_cut(session, pick)
  var other = io.read("night")
  other[signature.size - 1] = each(1, 2, 4, 8)
  lost = other.size - first.size
  for size in [other_size % other.size, lost - 1, lost, lost + 1] {
    both = concat([first, other.first_items(max(size, signature.size))])
    io.save("night", both)
    expect rebuild_index("night") fails Damage.trailing_bytes
    expect io.read("night") == both
  }
}

// Damage doesn't add bytes, and a torn write adds only zeros.
test "a rebuild that changes a file's size keeps every byte that isn't a zero" (
  session: Session,
  pick: u16,
  other: List<u8>,
) {
  before = with_index_cut(session, pick) + other
  io.save("night", before)
  rebuild_index("night") catch Damage(_) { expect io.read("night") == before }
  after = io.read("night")
  if after.size != before.size {
    for at, byte in before { expect byte == 0 or after.get(at) == byte }
  }
}

// The next four files have the right checksums, so something else has to refuse them.
test "an index that points at the wrong frame is noticed" {
  save_session(sample)
  var entries = copy open("night").index.entries
  entries[1].offset = each(entries[0].offset, entries[2].offset, signature.size)
  whole = io.read("night")
  io.save("night", whole + Index { entries }.encode(whole.size))
  expect open("night").block_at(2) fails Damage.bad_block(2, 3)
}

test "an index that has a block's start wrong is noticed" {
  save_session(sample)
  var entries = copy open("night").index.entries
  entries[0].start = 1
  whole = io.read("night")
  io.save("night", whole + Index { entries }.encode(whole.size))
  expect open("night").block_at(1) fails Damage.bad_block(1, 1)
}

test "a header has to be a header" {
  (kind, payload) =
    each((frames.Kind.block, bytes.encode(header)), (frames.Kind.header, List<u8>()))
  io.save("night", concat([signature, frames.encode(kind, payload)]))
  expect open("night") fails Damage.bad_header
}

test "two recordings that were joined aren't taken for the first" {
  save_session(sample)
  io.save("night", io.read("night") + io.read("night"))
  expect open("night") fails Damage.bad_index
}
