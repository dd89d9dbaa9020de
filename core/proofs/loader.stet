// Why it makes no difference how a table is split into pieces.

part of loader

// After good pieces, loading goes on as if it had started with their rows.
pub proof fn goes_on(reader: Reader, bytes: [u8], rest: [u8], rows: [List<u64>]) {
  require reader.outcome(bytes, rows).reason == :complete

  decreases bytes.size

  claim reader.outcome(bytes + rest, rows) == reader.outcome(rest, reader.outcome(bytes, rows).rows)

  next = piece.parse(bytes) else return
  piece.ignores_rest(bytes, rest)
  goes_on(reader, bytes[next.size..], rest, rows + next.rows)
}

pub proof fn appends_piece(
  reader: Reader,
  file: [u8],
  rows: [List<u64>],
  bytes: [u8],
  next: Contents,
) {
  require reader.finds(file, rows), reader.fault_in(next, rows) is none
  require piece.parse(bytes) == next, next.size == bytes.size

  claim reader.finds(file + bytes, rows + next.rows)

  goes_on(reader, file, bytes, [])
  prove reader.outcome(bytes, rows) == reader.outcome([], rows + next.rows)
}

proof fn takes_piece(reader: Reader, bytes: [u8], used: Int, rows: [List<u64>], next: Contents) {
  require 0 <= used < bytes.size, reader.finds(bytes[..used], rows)
  require piece.parse(bytes[used..]) == next, reader.fault_in(next, rows) is none

  spec end = used + next.size

  claim end <= bytes.size and reader.finds(bytes[..end], rows + next.rows)
  claim reader.outcome(bytes[used..], rows) == reader.outcome(bytes[end..], rows + next.rows)

  appends_piece(reader, bytes[..used], rows, bytes[used..end], next)
}

// Initial values make no difference to what's loaded.
pub proof fn read_alike(left: Reader, right: Reader, bytes: [u8], rows: [List<u64>]) {
  require left.device.is_like(right.device),
    identical(left, Reader { ..right, device: left.device })

  decreases bytes.size

  claim left.outcome(bytes, rows) == right.outcome(bytes, rows)

  next = piece.parse(bytes) else return
  prove every row in next.rows {
    row_check.is_configuration(left.device, left.fields, row)
      == row_check.is_configuration(right.device, right.fields, row)
  }

  read_alike(left, right, bytes[next.size..], rows + next.rows)
}
