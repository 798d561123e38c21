// How packed rows follow one another in a file, so that a row which was cut short can be told from
// a damaged one. A frame is a size, a checksum, the row, and a second checksum.
//
// The size has its own checksum, or damage that made it too large would look like a kill. Each
// checksum carries on from the one before, since a row means nothing after any other row.
import crc

const head_size = 8
pub const overhead = head_size + 4

// The checksum of a file's frames so far.
pub type Chain { sum: u32 }

// `start` is the file's place in the history, so its rows aren't believed anywhere else.
pub fn Chain.new(start: Size) -> Chain { Chain { sum: crc.crc32(0, u64(start).le_bytes()) } }

pub fn Chain.frame(edit self, row: [u8]) -> List<u8> {
  claim result.size == row.size + overhead

  var frame = List<u8>()
  frame.put_le32(u32(row.size))
  head_sum = crc.crc32(@sum, frame)
  frame.put_le32(head_sum)
  frame.extend(row)
  @sum = crc.crc32(head_sum, row)
  frame.put_le32(@sum)
  frame
}

// The bytes that the latest frame ends with.
pub fn Chain.last_bytes(self) -> [u8; 4] { @sum.le_bytes() }

pub type Found = whole(row: [u8]) | unfinished | damaged

// Reads the frame that these bytes start with. The chain moves on only if it's whole.
pub fn Chain.unframe(edit self, bytes: [u8]) -> Found {
  (some(size), some(head_sum)) = (bytes.le32(0), bytes.le32(4)) else return :unfinished
  if crc.crc32(@sum, bytes[..4]) != head_sum { return :damaged }
  end = head_size + Int(size)
  sum = bytes.le32(end) else return :unfinished
  row = bytes[head_size..end]
  if crc.crc32(head_sum, row) != sum { return :damaged }
  @sum = sum
  :whole(row)
}
