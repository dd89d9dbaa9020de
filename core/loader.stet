// Fills a table of configurations from saved pieces, as far as they're good.

import ./fingerprint { Fingerprint }
import ./flat_table { FlatTable }
import ./hashed_words { hash_of }
import ./piece { Piece }
import ./row_check { RowCheck }

// Why loading stopped: all of the bytes were used, or what was wrong with the first bad piece.
pub type StopReason = complete | damaged | another_device | out_of_sequence

// Returns how many bytes were used, and why no more were.
pub fn add_pieces(
  edit table: FlatTable,
  bytes: [u8],
  check: RowCheck,
  expected: Fingerprint,
) -> (Size, StopReason) {
  proved require is_sound(table, check)

  claim is_sound(table, check) and table.max_size == old table.max_size

  // This is all that loading does with the bytes.
  claim never panics
  claim terminates

  var used = 0
  while used < bytes.size {
    next = piece.read(bytes[used..]) else return (used, :damaged)
    if next.header.fingerprint != expected { return (used, :another_device) }
    if next.header.first != table.size { return (used, :out_of_sequence) }
    if not add_rows(edit table, next, check) {
      table.truncate(next.header.first, hash_of)
      return (used, :damaged)
    }

    used += next.size()
  }

  (used, :complete)
}

// Returns false, with some rows added, if one is repeated or isn't a configuration of this device.
fn add_rows(edit table: FlatTable, from: Piece, check: RowCheck) -> Bool {
  proved require is_sound(table, check)

  claim is_sound(table, check) and table.max_size == old table.max_size
  claim (old table.known).is_prefix_of(table.known)

  if from.header.width != table.width { return false }
  for at in 0..Int(from.header.count) {
    row = from.row(at)
    hash = hash_of(row)
    if not check.accepts(row) or table.find(row, hash) is not none { return false }

    // No table that was saved had more rows than there are numbers.
    _ = table.add(row, hash, hash_of) catch _ { return false }
  }

  true
}

// Each row is a configuration of the device, and is indexed by its hash.
pub spec fn is_sound(table: FlatTable, check: RowCheck) -> Bool {
  table.width == check.used_bits.size
    and table.is_hashed_by(hash_of)
    and every row in table.known { row_check.is_configuration(check.device, check.fields, row) }
}
