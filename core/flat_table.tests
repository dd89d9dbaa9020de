import random
import ./hashed_words { hash_of }

type Word = u64 where it < 4

// Only four hashes are shared among sixteen rows, so most of them collide.
test "it agrees with a list that's searched from the start" (
  pairs: List<(Word, Word)>,
  hashes: [u64; 4],
) {
  var flat = FlatTable.new(2), seen = List<(Word, Word)>()
  for (first, second) in pairs {
    found = flat.find([first, second], hashes[Int(first)])
    expect found.map(number => Int(number)) == seen.find((first, second))
    if found is none {
      expect flat.add([first, second], hashes[Int(first)], row => hashes[Int(row[0])]) == seen.size
      seen.push((first, second))
    }
  }
}

const in_last_slot: u64 = 0x0e21_7c1e_66c8_8cc3

expect home(in_last_slot, 512) == 511

test "rows with one hash keep their numbers as the table grows, and as probes wrap around" {
  hash = each(u64(0), u64(1) << 63, u64.max_value(), in_last_slot)
  var flat = FlatTable.new(1)
  for number in 0..300 {
    expect flat.find([u64(number)], hash) is none
    expect flat.add([u64(number)], hash, _ => hash) == number
  }

  for number in 0..300 {
    expect flat.find([u64(number)], hash) == u32(number) and flat.row(u32(number)) == [u64(number)]
  }
}

test "truncating forgets just the later rows, and frees their numbers" {
  (size, kept) = each((0, 0), (14, 0), (14, 14), (15, 14), (100, 3))
  var flat = FlatTable.new(2)
  for number in 0..size {
    _ = flat.add([u64(number), 7], u64(number % 3), row => row[0] % 3)
  }

  flat.truncate(kept, row => row[0] % 3)
  for number in 0..size {
    expect flat.find([u64(number), 7], u64(number % 3))
      == if number < kept { u32(number) } else { none }
  }

  expect flat.add([300, 8], 0, row => row[0] % 3) == kept and flat.rows_from(kept) == [300, 8]
}

test "a row of any width matches only itself, and only at its own number" {
  row = List.filled_by(each(0..12), at => u64(at))
  var flat = FlatTable.new(row.size)
  expect not flat.matches(0, row)
  expect flat.add(row, 0, _ => 0) == 0
  expect flat.matches(0, row) and not flat.matches(1, row)
  for at in 0..row.size {
    var other = copy row
    other[at] ^= 1 << 63
    expect not flat.matches(0, other)
  }
}

// Rows of no words take no memory, so this can start just short of the limit.
test "the last number can be used, and then the table is full" {
  var flat = FlatTable {
    ..FlatTable.new(0),
    size: max_rows - 1,
    index: Index { slots: List.filled(16, empty), tag_bits: 0, room: max_rows },
  }

  expect flat.add([], 0, _ => 0) == 0xffff_fffe and flat.find([], 0) == 0xffff_fffe
  expect flat.add([], 0, _ => 0) fails Full {}
  expect flat.size == max_rows
}

// The most slots that a probe could have to pass. With random hashes, it's under 80 in a table of a
// few thousand rows that's half full.
fn FlatTable.longest_run(self) -> Int {
  var longest = 0, run = 0
  for slot in @index.slots {
    run = if slot == empty { 0 } else { run + 1 }
    longest = max(longest, run)
  }

  longest
}

test "twelve settings that are each 0 or 9,529 don't crowd one part of the index" {
  var flat = FlatTable.new(12)
  for choice in 0..1 << 12 {
    row = List.filled_by(12, at => u64((choice >> at) & 1) * 9529)
    _ = flat.add(row, hash_of(row), hash_of)
  }

  expect flat.longest_run() < 100
}

type Shift = Int where 0 <= it < 64

// Settings that change independently give hashes that are every XOR of a few terms. If the terms
// happen to agree in some bits then so do all the hashes, and that may be any of their bits.
test "hashes that agree in half of their bits are spread over the index" (seed: u32, shift: Shift) {
  var rng = random.new(seed)
  varying = each(u64(0xffff_ffff), 0x00ff_00ff_00ff_00ff, 0x5555_5555_5555_5555).rotate_left(shift)
  var hashes: List<u64> = [rng.next()]
  while hashes.size < 1 << 11 {
    term = rng.next() & varying
    if not hashes.has(hashes[0] ^ term) { hashes.append(hashes.map(hash => hash ^ term)) }
  }

  var flat = FlatTable.new(1)
  for hash in hashes { _ = flat.add([hash], hash, row => row[0]) }

  expect flat.longest_run() < 100
}
