// Numbers rows of words in the order that they're first seen.

// A slot has 32 bits for its row's number plus one.
const max_rows = 0xffff_ffff
const number_bits: u64 = 0xffff_ffff
const empty: u64 = 0

// The rows are stored end to end. The slots are an index of them, probed linearly and never more
// than half full. Each has the top half of a row's hash, so that a probe seldom reads a wrong row,
// and growing reads none.
pub type FlatTable {
  pub readonly width: Size,
  pub readonly size: Size,
  rows: List<u64>,
  slots: List<u64>,
} where rows.size == size * width and size <= max_rows

// Every number has been given out.
pub data Full {}

pub Full is Shown {
  fn text(self) -> Text { "all {max_rows} configuration numbers are in use" }
}

pub fn FlatTable.new(width: Size) -> FlatTable {
  FlatTable { width, size: 0, rows: [], slots: List.filled(16, empty) }
}

pub fn FlatTable.row(self, number: u32) -> [u64] {
  require number < @size

  claim @has_row(number, result)

  start = Int(number) * @width
  @rows[start..start + @width]
}

// Takes any number, and compares every word before it decides, since it usually finds them equal.
pub inline fn FlatTable.matches(self, number: u32, row: [u64]) -> Bool {
  tested claim result == @has_row(number, row)

  if number >= @size or row.size != @width { return false }
  kept = @row(number)
  match row.size {
    1 => same_words(kept, row, 1)
    2 => same_words(kept, row, 2)
    3 => same_words(kept, row, 3)
    4 => same_words(kept, row, 4)
    5 => same_words(kept, row, 5)
    6 => same_words(kept, row, 6)
    7 => same_words(kept, row, 7)
    8 => same_words(kept, row, 8)
    else => kept == row
  }
}

// A literal count unrolls the loop.
inline fn same_words(left: [u64], right: [u64], count: Size) -> Bool {
  require left.size == count, right.size == count

  var difference: u64 = 0
  for at in 0..count { difference |= left[at] ^ right[at] }

  difference == 0
}

// Returns the row's number, if it has been added with this hash.
pub fn FlatTable.find(self, row: [u64], hash: u64) -> u32? {
  // Whatever the hashes are, one row is never mistaken for another.
  claim if result is some(number) { @has_row(number, row) }
  claim never allocates

  var at = home(hash, @slots.size)
  while @slots[at] != empty {
    slot = @slots[at]
    if tag(slot) == tag(hash) {
      number = u32((slot & number_bits) - 1)
      if @row(number) == row { return number }
    }

    at = next(at, @slots.size)
  }

  none
}

// Gives the next number to a row that find didn't find.
pub fn FlatTable.add(edit self, row: [u64], hash: u64) -> u32 fails Full {
  require row.size == @width

  claim fails == (old @size >= max_rows)
  claim if fails { identical(self, old self) }
  claim if succeeds {
    result == old @size and @size == old @size + 1 and @has_row(result, row)
  }

  // The earlier rows stay where they are.
  claim @width == old @width
  claim every number in 0..old @size {
    every at in 0..@width { @word(number, at) == (old self).word(number, at) }
  }

  if @size >= max_rows { fail Full {} }
  if @size * 2 >= @slots.size { @grow() }

  number = u32(@size)
  place(edit @slots, tag(hash) | (u64(number) + 1))
  @rows.extend(row)
  @size += 1
  number
}

fn FlatTable.grow(edit self) {
  var slots = List.filled(@slots.size * 2, empty)
  for slot in @slots {
    if slot != empty { place(edit slots, slot) }
  }

  @slots = slots
}

fn place(edit slots: [u64], slot: u64) {
  var at = home(slot, slots.size)
  while slots[at] != empty { at = next(at, slots.size) }
  slots[at] = slot
}

// These take either a hash or a slot, which have the same top half.
fn tag(bits: u64) -> u64 { bits & ~number_bits }
fn home(bits: u64, slot_count: Size) -> Int { Int(tag(bits).mul_high(u64(slot_count))) }

// The number of slots is a power of two.
fn next(at: Int, slot_count: Size) -> Int { (at + 1) & (slot_count - 1) }

// One word of a stored row.
pub spec fn FlatTable.word(self, number: Int, at: Int) -> u64 {
  @rows.get(number * @width + at) else 0
}

pub spec fn FlatTable.has_row(self, number: Int, row: [u64]) -> Bool {
  0 <= number < @size
    and row.size == @width
    and every at in 0..@width { @word(number, at) == row[at] }
}
