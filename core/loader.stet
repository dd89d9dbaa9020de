// Fills a table of configurations from saved pieces, as far as they're good.

part proofs/loader

import ./device { Device }
import ./field { Field }
import ./fingerprint { Fingerprint }
import ./flat_table { FlatTable }
import ./hashed_words { hash_of }
import ./piece { Contents, Piece }
import ./row_check { RowCheck }

// Why loading stopped: all of the bytes were used, or what was wrong with the first bad piece.
pub type StopReason = complete | damaged | another_device | out_of_sequence

// Returns how many bytes were used, and why no more were.
pub fn add_pieces(
  edit table: FlatTable,
  bytes: [u8],
  check: RowCheck,
  expected: Fingerprint,
) -> (Size, StopReason) {
  proved require is_sound(table, check) and table.size == 0

  spec reader = Reader {
    device: check.device,
    fields: check.fields,
    width: check.used_bits.size,
    fingerprint: expected[..],
  }

  claim is_sound(table, check) and result.0 <= bytes.size
  claim reader.outcome(bytes, [])
    == Outcome { rows: table.known, unused: bytes.size - result.0, reason: result.1 }
  claim reader.finds(bytes[..result.0], table.known)

  // This is all that loading does with the bytes.
  claim never panics
  claim terminates

  var used = 0
  while used < bytes.size {
    // The table has just the rows of the pieces so far.
    invariant reader.finds(bytes[..used], table.known)
    invariant reader.outcome(bytes, []) == reader.outcome(bytes[used..], table.known)

    spec before = table.known
    next = piece.read(bytes[used..]) else return (used, :damaged)
    if next.header.fingerprint != expected { return (used, :another_device) }
    if next.header.first != table.size { return (used, :out_of_sequence) }
    if not add_rows(edit table, next, check) {
      table.truncate(next.header.first, hash_of)
      return (used, :damaged)
    }

    proof takes_piece(reader, bytes, used, before, next.contents())
    used += next.size()
  }

  (used, :complete)
}

// Returns false, with some rows added, if one is repeated or isn't a configuration of this device.
fn add_rows(edit table: FlatTable, from: Piece, check: RowCheck) -> Bool {
  proved require is_sound(table, check)

  spec contents = from.contents()

  claim is_sound(table, check) and (old table.known).is_prefix_of(table.known)
  claim result
    == (contents.width == table.width
      and can_follow(contents.rows, old table.known, check.device, check.fields))
  claim if result { table.known == old table.known + contents.rows }

  spec before = table.known
  if from.header.width != table.width { return false }
  for at in 0..Int(from.header.count) {
    invariant is_sound(table, check) and table.known == before + contents.rows[..at]

    row = from.row(at)
    hash = hash_of(row)
    last = if table.size > 0 { table.row(u32(table.size - 1)) } else { none }
    if not check.accepts(row, good: last) or table.find(row, hash) is not none { return false }

    // No table that was saved had more rows than there are numbers.
    _ = table.add(row, hash, hash_of) catch _ { return false }
  }

  true
}

// Each row is a configuration of the device, and is indexed by its hash.
pub spec fn is_sound(table: FlatTable, check: RowCheck) -> Bool {
  table.width == check.used_bits.size
    and table.max_size == u32.max_value()
    and table.is_hashed_by(hash_of)
    and every row in table.known { row_check.is_configuration(check.device, check.fields, row) }
}

// All that loading needs to know of a device.
pub spec data Reader { device: Device, fields: List<Field>, width: Int, fingerprint: List<u8> }

pub spec data Outcome { rows: List<List<u64>>, unused: Int, reason: StopReason }

// The rule for loading these bytes after these rows.
pub spec fn Reader.outcome(self, bytes: [u8], rows: [List<u64>]) -> Outcome {
  decreases bytes.size

  claim rows.is_prefix_of(result.rows) and result.unused <= bytes.size

  complete = Outcome { rows, unused: bytes.size, reason: :complete }
  if bytes.is_empty() { return complete }
  next = piece.parse(bytes) else return Outcome { ..complete, reason: :damaged }
  if @fault_in(next, rows) is some(reason) { return Outcome { ..complete, reason } }
  @outcome(bytes[next.size..], rows + next.rows)
}

pub spec fn Reader.fault_in(self, next: Contents, rows: [List<u64>]) -> StopReason? {
  if next.fingerprint != @fingerprint { return :another_device }
  if next.first != rows.size { return :out_of_sequence }
  if next.width != @width or not can_follow(next.rows, rows, @device, @fields) { return :damaged }
  none
}

// Each of the later rows is a new configuration, and there's a number for it.
pub spec fn can_follow(
  later: [List<u64>],
  earlier: [List<u64>],
  device: Device,
  fields: [Field],
) -> Bool {
  earlier.size + later.size <= u32.max_value() and every at, row in later {
    row_check.is_configuration(device, fields, row)
      and not earlier.has(row)
      and every other in 0..at { later[other] != row }
  }
}

// The bytes are nothing but good pieces, and hold just these rows.
pub spec fn Reader.finds(self, bytes: [u8], rows: [List<u64>]) -> Bool {
  @outcome(bytes, []) == Outcome { rows, unused: 0, reason: :complete }
}
