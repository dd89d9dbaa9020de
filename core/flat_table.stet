// Numbers rows of words in the order that they're first seen.

// A slot has 32 bits for its row's number plus one.
const max_rows = 0xffff_ffff
const empty: u32 = 0

// The rows are stored end to end. The slots are an index of them, probed linearly and never more
// than seven eighths full. The bits of a slot that no number needs yet are its tag. They come from
// the row's hash, so that a probe seldom reads a wrong row.
pub type FlatTable {
  pub readonly width: Size,
  pub readonly size: Size,
  pub readonly max_size: Size,
  rows: List<u64>,
  slots: List<u32>,
  tag_bits: u32,
  room: Size,  // The size at which the slots next grow.
} where rows.size == size * width and size <= max_size <= max_rows

// Every number has been given out.
pub data Full {}

pub Full is Shown {
  fn text(self) -> Text { "all {max_rows} configuration numbers are in use" }
}

// A smaller max_size lets a test fill the table.
pub fn FlatTable.new(width: Size, max_size: Size = max_rows) -> FlatTable {
  FlatTable { width, size: 0, max_size, rows: [], slots: [empty], tag_bits: 0, room: 0 }
}

pub fn FlatTable.row(self, number: u32) -> [u64] {
  require number < @size

  claim @has_row(number, result)

  start = Int(number) * @width
  @rows[start..start + @width]
}

// Takes any number, and compares every word before it decides, since it usually finds them equal.
pub inline fn FlatTable.matches(self, number: u32, row: [u64]) -> Bool {
  claim result == @has_row(number, row)

  if number >= @size or row.size != @width { return false }
  kept = @row(number)
  match row.size {
    1 => same_words(kept, row, 1)
    2 => same_words(kept, row, 2)
    3 => same_words(kept, row, 3)
    4 => same_words(kept, row, 4)
    5 => same_words(kept, row, 5)
    6 => same_words(kept, row, 6)
    7 => same_words(kept, row, 7)
    8 => same_words(kept, row, 8)
    else => kept == row
  }
}

// A literal count unrolls the loop.
inline fn same_words(left: [u64], right: [u64], count: Size) -> Bool {
  require left.size == count, right.size == count

  var difference: u64 = 0
  for at in 0..count { difference |= left[at] ^ right[at] }

  difference == 0
}

// Returns the row's number, if it has been added with this hash.
pub fn FlatTable.find(self, row: [u64], hash: u64) -> u32? {
  // Whatever the hashes are, one row is never mistaken for another.
  claim if result is some(number) { @has_row(number, row) }
  claim never allocates

  var at = home(hash, @slots.size)
  while @slots[at] != empty {
    slot = @slots[at]
    if slot & @tag_bits == @tag(hash) {
      number = (slot & ~@tag_bits) - 1
      if @matches(number, row) { return number }
    }

    at = next(at, @slots.size)
  }

  none
}

// Gives the next number to a row that find didn't find. The slots don't keep whole hashes, so
// growing asks for each row's again.
pub fn FlatTable.add(edit self, row: [u64], hash: u64, hash_of: pure fn([u64]) -> u64) -> u32
    fails Full {
  require row.size == @width

  claim fails == (old @size >= @max_size)
  claim if fails { identical(self, old self) }
  claim if succeeds {
    result == old @size and @size == old @size + 1 and @has_row(result, row)
  }

  // The earlier rows stay where they are.
  claim @width == old @width
  claim every number in 0..old @size {
    every at in 0..@width { @word(number, at) == (old self).word(number, at) }
  }

  if @size >= @max_size { fail Full {} }
  if @size >= @room { @grow(hash_of) }

  number = u32(@size)
  @place(number, hash)
  @rows.extend(row)
  @size += 1
  number
}

fn FlatTable.grow(edit self, hash_of: pure fn([u64]) -> u64) {
  count = max(@slots.size * 2, 16)
  @slots = []  // This frees the old ones first.
  @slots = List.filled(count, empty)
  @tag_bits = u32.wrap(~(count - 1))
  @room = count / 8 * 7
  for number in 0..@size { @place(u32(number), hash_of(@row(u32(number)))) }
}

// The newest row is the likeliest to be looked for, so it takes its home slot, and whatever was
// there moves to the end of the run.
fn FlatTable.place(edit self, number: u32, hash: u64) {
  first = home(hash, @slots.size)
  var at = first
  while @slots[at] != empty { at = next(at, @slots.size) }
  @slots[at] = @slots[first]
  @slots[first] = @tag(hash) | (number + 1)
}

fn FlatTable.tag(self, hash: u64) -> u32 { u32.wrap(hash) & @tag_bits }
fn home(hash: u64, slot_count: Size) -> Int { Int(hash.mul_high(u64(slot_count))) }

// The number of slots is a power of two.
fn next(at: Int, slot_count: Size) -> Int { (at + 1) & (slot_count - 1) }

// One word of a stored row.
pub spec fn FlatTable.word(self, number: Int, at: Int) -> u64 {
  @rows.get(number * @width + at) else 0
}

pub spec fn FlatTable.has_row(self, number: Int, row: [u64]) -> Bool {
  0 <= number < @size
    and row.size == @width
    and every at in 0..@width { @word(number, at) == row[at] }
}
