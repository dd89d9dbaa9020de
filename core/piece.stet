// The format of a saved piece. Callers keep these bytes, so every later version has to read them.
//
//   Bytes  Holds
//   4      "gfx" and the format's number, 1
//   4      the number of its first configuration
//   4      how many configurations it has
//   8      how many words each of them has
//   24     the device's fingerprint
//   4      the CRC-32 of all of the above
//   8 n    the configurations' packed words
//   8      the CRC-64 of all of the above
//   1      a newline
//
// Numbers are little-endian. The header has a checksum of its own, so that a changed count is
// always noticed, and doesn't send the reader to the wrong place for the other one. No piece begins
// with a newline, so one that's a byte short isn't completed by the next, or by zeros.

import crc
import ./fingerprint { Fingerprint }

const start_mark: u32 = 0x0178_6667
const end_mark: u8 = '\n'
const header_size = 48
const trailer_size = 9

pub data Header { first: u32, count: u32, width: u64, fingerprint: Fingerprint }

// A piece that's whole and passes its checksums. Nothing is known yet of what its words mean.
pub type Piece { pub readonly header: Header, words: [u8] }
  claim @words.size == Int(@header.count) * @header.width * 8

pub fn Piece.size(self) -> Size { header_size + @words.size + trailer_size }

pub fn Piece.row(self, at: Size) -> List<u64> {
  require at < @header.count

  width = Int(@header.width)
  List.filled_by(width, word => @words.load_le64((at * width + word) * 8))
}

pub fn write(header: Header, words: [u64]) -> List<u8> {
  require words.size == i128(header.count) * header.width

  var out = List<u8>()
  out.reserve(header_size + words.size * 8 + trailer_size)
  out.put_le32(start_mark)
  out.put_le32(header.first)
  out.put_le32(header.count)
  out.put_le64(header.width)
  out.extend(header.fingerprint)
  out.put_le32(crc.crc32(0, out))
  for word in words { out.put_le64(word) }

  out.put_le64(crc.crc64(0, out))
  out.push(end_mark)
  out
}

// Returns the piece that the bytes begin with, or none if it's damaged.
pub fn read(bytes: [u8]) -> Piece? {
  header = try read_header(bytes)
  words_size = i128(header.count) * header.width * 8
  if words_size > bytes.size - header_size - trailer_size { return none }

  end = header_size + Int(words_size)
  if bytes.load_le64(end) != crc.crc64(0, bytes[..end]) or bytes[end + 8] != end_mark {
    return none
  }

  Piece { header, words: bytes[header_size..end] }
}

fn read_header(bytes: [u8]) -> Header? {
  if bytes.size < header_size or bytes.load_le32(0) != start_mark { return none }
  if bytes.load_le32(44) != crc.crc32(0, bytes[..44]) { return none }

  var fingerprint = [u8(0); 24]
  fingerprint.copy_from(bytes[20..44])
  Header {
    first: bytes.load_le32(4),
    count: bytes.load_le32(8),
    width: bytes.load_le64(12),
    fingerprint,
  }
}
