// Why a piece reads back as it was written, and why damage shows.

part of piece

spec fn has_header(bytes: [u8]) -> Bool {
  bytes.size >= header_size
    and bytes.load_le32(0) == start_mark
    and bytes.load_le32(44) == crc.crc32_of(0, bytes[..44])
}

spec fn is_header(bytes: [u8], header: Header) -> Bool {
  bytes.size >= header_size
    and bytes.load_le32(4) == header.first
    and bytes.load_le32(8) == header.count
    and bytes.load_le64(12) == header.width
    and bytes[20..44] == header.fingerprint[..]
}

spec fn words_end(bytes: [u8]) -> Int {
  claim result >= header_size

  if bytes.size < header_size { return header_size }
  header_size + Int(bytes.load_le32(8)) * bytes.load_le64(12) * 8
}

spec fn is_whole(bytes: [u8]) -> Bool {
  end = words_end(bytes)
  has_header(bytes)
    and end + trailer_size <= bytes.size
    and bytes.load_le64(end) == crc.crc64_of(0, bytes[..end])
    and bytes[end + 8] == end_mark
}

spec fn word_at(bytes: [u8], at: Int) -> u64 {
  if 0 <= at and at * 8 + 8 <= bytes.size { bytes.load_le64(at * 8) } else { 0 }
}

spec fn rows_in(bytes: [u8], count: Int, width: Int) -> [[u64]] {
  range_list(0, count).map(row => range_list(0, width).map(at => word_at(bytes, row * width + at)))
}

proof fn splits_into_rows(bytes: [u8], words: [u64], count: Int, width: Int) {
  require count >= 0, width >= 0, words.size == count * width
  require every at, word in words { word_at(bytes, at) == word }

  claim every at, row in rows_in(bytes, count, width) { row == words[at * width..(at + 1) * width] }
}

proof fn same_header(left: [u8], right: [u8]) {
  require left.size >= header_size,
    right.size >= header_size,
    left[..header_size] == right[..header_size]

  claim has_header(left) == has_header(right) and words_end(left) == words_end(right)
  claim left.load_le32(4) == right.load_le32(4) and left.load_le32(8) == right.load_le32(8)
  claim left.load_le64(12) == right.load_le64(12) and left[20..44] == right[20..44]
}

// What follows a piece makes no difference to it.
pub proof fn ignores_rest(bytes: [u8], rest: [u8]) {
  require parse(bytes) is not none

  claim parse(bytes + rest) == parse(bytes)

  same_header(bytes, bytes + rest)
  end = words_end(bytes)
  prove (bytes + rest)[..end] == bytes[..end]
}

// A piece that's cut short is damaged.
pub proof fn shows_cut(bytes: [u8], size: Int) {
  require parse(bytes) is some(contents) and 0 <= size < contents.size

  claim parse(bytes[..size]) is none
}

// So is a piece with any one byte changed, whatever follows it.
pub proof fn shows_change(bytes: [u8], at: Int, byte: u8) {
  require parse(bytes) is some(contents) and 0 <= at < contents.size and byte != bytes[at]

  claim parse(bytes.with_item_at(at, byte)) is none

  end = words_end(bytes)
  if at < 44 {
    crc.crc32_shows_change(0, bytes[..44], at, byte)
  } else if header_size <= at < end {
    crc.crc64_shows_change(0, bytes[..end], at, byte)
  }
}
