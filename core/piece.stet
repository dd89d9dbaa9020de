// The format of a saved piece. Callers keep these bytes, so every later version has to read them.
//
//   Bytes  Holds
//   4      "gfx" and the format's number, 1
//   4      the number of its first configuration
//   4      how many configurations it has
//   8      how many words each of them has
//   24     the device's fingerprint
//   4      the CRC-32 of all of the above
//   8 n    the configurations' packed words
//   8      the CRC-64 of all of the above
//   1      a newline
//
// Numbers are little-endian. The header has a checksum of its own, so that a changed count is
// always noticed, and doesn't send the reader to the wrong place for the other one. No piece begins
// with a newline, so one that's a byte short isn't completed by the next, or by zeros.

part proofs/piece

import crc
import ./fingerprint { Fingerprint }

const start_mark: u32 = 0x0178_6667
const end_mark: u8 = '\n'
const header_size = 48
const trailer_size = 9

pub data Header { first: u32, count: u32, width: u64, fingerprint: Fingerprint }

// A piece that's whole and passes its checksums. Nothing is known yet of what its words mean.
pub type Piece { pub readonly header: Header, words: [u8] }
  claim @words.size == Int(@header.count) * @header.width * 8

pub fn Piece.size(self) -> Size { header_size + @words.size + trailer_size }

pub fn Piece.row(self, at: Size) -> List<u64> {
  require at < @header.count

  claim result == @contents().rows[at]

  width = Int(@header.width)
  List.filled_by(width, word => @words.load_le64((at * width + word) * 8))
}

pub fn write(header: Header, words: [u64]) -> List<u8> {
  require words.size == i128(header.count) * header.width

  claim result.size == header_size + words.size * 8 + trailer_size
  claim parse(result) is some(contents)
    and contents.size == result.size
    and contents.has_header(header)
    and every at, row in contents.rows { row == words[at * header.width..(at + 1) * header.width] }

  var out = List<u8>()
  out.reserve(header_size + words.size * 8 + trailer_size)
  out.put_le32(start_mark)
  out.put_le32(header.first)
  out.put_le32(header.count)
  out.put_le64(header.width)
  out.extend(header.fingerprint)
  out.put_le32(crc.crc32(0, out))
  spec head = out
  prove has_header(head) and is_header(head, header)
  for done, word in words {
    invariant out.size == header_size + done * 8 and out[..header_size] == head

    out.put_le64(word)
  }

  spec body = out
  out.put_le64(crc.crc64(0, out))
  out.push(end_mark)
  proof same_header(head, out)
  prove is_whole(out) and words_end(out) == body.size
  proof splits_into_rows(body[header_size..], words, header.count, header.width)
  out
}

// Returns the piece that the bytes begin with, or none if it's damaged.
pub fn read(bytes: [u8]) -> Piece? {
  claim if result is some(found) { parse(bytes) == found.contents() } else { parse(bytes) is none }

  header = try read_header(bytes)
  words_size = i128(header.count) * header.width * 8
  if words_size > bytes.size - header_size - trailer_size { return none }

  end = header_size + Int(words_size)
  if bytes.load_le64(end) != crc.crc64(0, bytes[..end]) or bytes[end + 8] != end_mark {
    return none
  }

  Piece { header, words: bytes[header_size..end] }
}

fn read_header(bytes: [u8]) -> Header? {
  claim if result is some(header) {
    has_header(bytes) and is_header(bytes, header)
  } else {
    not has_header(bytes)
  }

  if bytes.size < header_size or bytes.load_le32(0) != start_mark { return none }
  if bytes.load_le32(44) != crc.crc32(0, bytes[..44]) { return none }

  var fingerprint = [u8(0); 24]
  fingerprint.copy_from(bytes[20..44])
  Header {
    first: bytes.load_le32(4),
    count: bytes.load_le32(8),
    width: bytes.load_le64(12),
    fingerprint,
  }
}

// What a piece says, and how many bytes it takes.
pub spec data Contents {
  first: Int,
  width: Int,
  fingerprint: List<u8>,
  rows: List<List<u64>>,
  size: Int,
}

pub spec fn Contents.has_header(self, header: Header) -> Bool {
  @first == header.first
    and @rows.size == header.count
    and @width == header.width
    and @fingerprint == header.fingerprint[..]
}

pub spec fn Piece.contents(self) -> Contents {
  Contents {
    first: @header.first,
    width: @header.width,
    fingerprint: @header.fingerprint[..],
    rows: rows_in(@words, @header.count, @header.width),
    size: header_size + @words.size + trailer_size,
  }
}

// The piece that the bytes begin with, unless it's damaged.
pub spec fn parse(bytes: [u8]) -> Contents? {
  opaque

  claim if result is some(contents) { 0 < contents.size <= bytes.size }

  if not is_whole(bytes) { return none }
  Contents {
    first: bytes.load_le32(4),
    width: bytes.load_le64(12),
    fingerprint: bytes[20..44],
    rows: rows_in(bytes[header_size..words_end(bytes)], bytes.load_le32(8), bytes.load_le64(12)),
    size: words_end(bytes) + trailer_size,
  }
}
