// A frame is a kind (1 byte), the payload's size (8 bytes), the payload, and a CRC-32 of all that
// (4 bytes). Numbers are little-endian.
import crc
import io

pub table Kind | code: u8 {
  header       | 'H'
  block        | 'B'
  end          | 'E'
  index        | 'I'
}

const head_size = 9
const checksum_size = 4

// `next` is the offset just past the frame.
pub data Frame { kind: Kind, payload: List<u8>, next: Size }

pub fn encode(kind: Kind, payload: [u8]) -> List<u8> {
  var frame: List<u8> = [kind.code]
  frame.put_le64(u64(payload.size))
  frame.extend(payload)
  frame.put_le32(crc.crc32(0, frame))
  frame
}

// Returns none unless a whole, undamaged frame begins at `offset`.
pub fn read(file: io.File, offset: Size) -> Frame? {
  // Whatever size a frame says it has, no more is asked for than the file holds.
  claim before io.File.read_exact(_, at, wanted) {
    wanted <= head_size or (last io.File.size returned file_size and at + wanted <= file_size)
  }

  head = try file.read_exact(offset, head_size)
  kind = try Kind.all.first_where(kind => kind.code == head[0])
  size = try Size.of(try head.le64(1))
  next = offset + head_size + size + checksum_size
  if next > file.size() { return none }  // A damaged size mustn't be allocated.

  var payload = try file.read_exact(offset + head_size, size + checksum_size)
  checksum = try payload.le32(size)
  payload.truncate(size)
  if crc.crc32(crc.crc32(0, head), payload) != checksum { return none }
  Frame { kind, payload, next }
}
