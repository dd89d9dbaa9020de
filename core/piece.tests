const header = Header { first: 3, count: 2, width: 1, fingerprint: [7; 24] }

test "a piece reads back, whatever follows it" (
  first: u32,
  fingerprint: Fingerprint,
  pairs: List<(u64, u64)>,
  rest: List<u8>,
) {
  given = Header { first, count: u32(pairs.size), width: 2, fingerprint }
  words = pairs.flat_map(pair => [pair.0, pair.1])
  written = write(given, words)
  bytes = written + rest
  piece = read(bytes) else panic("it's damaged")
  expect piece.header == given and piece.size() == written.size
  for at, pair in pairs { expect piece.row(at) == [pair.0, pair.1] }
  expect written.size <= words.size * 8 + 64
}

test "a piece that's cut short is damaged, even if zeros or another piece follow" {
  for word in 0..20 {
    whole = write(header, [1, u64(word)])
    for size in 1..whole.size {
      cut = copy whole[..size]
      for bytes in [cut, cut + whole, cut + List.filled(100, u8(0))] { expect read(bytes) is none }
    }
  }
}

test "a piece with any one byte changed in any way is damaged" {
  whole = write(header, [1, 2])
  for at, byte in whole {
    var bytes = whole + whole
    for change in 1..=255 {
      bytes[at] = byte ^ u8(change)
      expect read(bytes) is none
    }
  }
}

// Gives a piece new checksums after a change.
fn reseal(edit bytes: List<u8>) {
  bytes.store_le32(44, crc.crc32(0, bytes[..44]))
  end = bytes.size - trailer_size
  bytes.store_le64(end, crc.crc64(0, bytes[..end]))
}

test "a piece that claims more words than it has is damaged, even if their count would wrap" {
  var bytes = write(header, [1, 2])
  (count, width) = each((3, u64(1)), (4_000_000_000, 1), (2, (1 << 63) + 1), (2, (1 << 60) + 1))
  bytes.store_le32(8, u32(count))
  bytes.store_le64(12, width)
  reseal(edit bytes)
  expect read(bytes) is none
}

test "a piece of another format is damaged" {
  var bytes = write(header, [1, 2])
  bytes[3] = each(0, 1, 2)
  reseal(edit bytes)
  expect (read(bytes) is none) == (bytes[3] != 1)
}
