// Numbers rows of words in the order that they're first seen.

import ./hashed_words { golden_multiplier }

// A slot has 32 bits for its row's number plus one.
const max_rows = 0xffff_ffff
const empty: u32 = 0

// The rows are stored end to end.
pub type FlatTable {
  pub readonly width: Size,
  pub readonly size: Size,
  pub readonly max_size: Size,
  rows: List<u64>,
  index: Index,
  pub readonly known: ProofOnly<List<List<u64>>> = proof_only([]),  // The rows, one by one.
} where rows.size == size * width and size <= max_size <= max_rows
  claim @known.size == @size and @index.hashes.size == @size

  // Only this ties `known` to the words that are stored. The public methods' claims go by `known`.
  claim every number, row in @known { @has_row(number, row) }

  // No row has two numbers.
  claim every later in 0..@size {
    every earlier in 0..later { @known[earlier] != @known[later] }
  }

// The slots are probed linearly, and are never more than seven eighths full. The bits of a slot
// that no number needs yet are its tag. They come from the row's hash, so that a probe seldom reads
// a wrong row.
type Index {
  slots: List<u32>,
  tag_bits: u32,
  room: Size,  // How many numbers it may hold.

  // For each number, the hash that it was placed by, and its slot.
  hashes: ProofOnly<List<u64>> = proof_only([]),
  places: ProofOnly<List<Int>> = proof_only([]),
}
  claim is_slot_count(@slots.size) and leaves_room(@tag_bits, @slots.size)
  claim @places.size == @hashes.size and @hashes.size <= @room and @room == @slots.size / 8 * 7
  claim every number, place in @places {
    0 <= place < @slots.size
      and @slots[place] != empty
      and @slots[place] & @tag_bits == u32.wrap(@hashes[number]) & @tag_bits
      and @slots[place] & ~@tag_bits == number + 1
  }

  // No other slot is filled, so a probe always comes to an empty one.
  claim @slots.count(slot => slot != empty) == @hashes.size
  claim every slot in @slots { slot == empty or slot & ~@tag_bits != 0 }

  // A probe meets no empty slot on its way to a number.
  claim every number, place in @places {
    every at in 0..@slots.size {
      if is_between(home(@hashes[number], @slots.size), at, place) { @slots[at] != empty }
    }
  }

// Every number has been given out.
pub data Full {}

pub Full is Shown {
  fn text(self) -> Text { "all {max_rows} configuration numbers are in use" }
}

// A smaller max_size lets a test fill the table.
pub fn FlatTable.new(width: Size, max_size: Size = max_rows) -> FlatTable {
  FlatTable { width, size: 0, max_size, rows: [], index: Index.new(1) }
}

pub fn FlatTable.row(self, number: u32) -> [u64] {
  require number < @size

  claim result == @known[number]

  start = Int(number) * @width
  @rows[start..start + @width]
}

// The rows from this number on, end to end.
pub fn FlatTable.rows_from(self, first: Size) -> [u64] {
  require first <= @size

  claim result.size == (@size - first) * @width
  claim every at in 0..@size - first {
    result[at * @width..(at + 1) * @width] == @known[first + at]
  }

  @rows[first * @width..]
}

// Takes any number, and compares every word before it decides, since it usually finds them equal.
pub inline fn FlatTable.matches(self, number: u32, row: [u64]) -> Bool {
  claim result == (number < @size and @known[number] == row)

  if number >= @size or row.size != @width { return false }
  kept = @row(number)
  match row.size {
    1 => same_words(kept, row, 1)
    2 => same_words(kept, row, 2)
    3 => same_words(kept, row, 3)
    4 => same_words(kept, row, 4)
    5 => same_words(kept, row, 5)
    6 => same_words(kept, row, 6)
    7 => same_words(kept, row, 7)
    8 => same_words(kept, row, 8)
    else => kept == row
  }
}

// A literal count unrolls the loop.
inline fn same_words(left: [u64], right: [u64], count: Size) -> Bool {
  require left.size == count, right.size == count

  var difference: u64 = 0
  for at in 0..count { difference |= left[at] ^ right[at] }

  difference == 0
}

// Returns the row's number, if it has been added with this hash.
pub fn FlatTable.find(self, row: [u64], hash: u64) -> u32? {
  // Whatever the hashes are, one row is never mistaken for another.
  claim if result is some(number) { number < @size and @known[number] == row }
  claim if result is none {
    every number, known in @known { known != row or @index.hashes[number] != hash }
  }

  claim never allocates

  spec first = home(hash, @index.slots.size)
  spec gap = @index.gap()
  var at = home(hash, @index.slots.size)
  while @index.slots[at] != empty {
    invariant every number, place in @index.places {
      if @known[number] == row and @index.hashes[number] == hash {
        at == place or is_between(first, at, place)
      }
    }

    decreases distance(at, gap, @index.slots.size)

    slot = @index.slots[at]
    if slot & @index.tag_bits == @index.tag(hash) {
      number = (slot & ~@index.tag_bits) - 1
      if @matches(number, row) { return number }
    }

    at = next(at, @index.slots.size)
  }

  none
}

// Gives the next number to a row that find didn't find. The slots don't keep whole hashes, so
// growing asks for each row's again.
pub fn FlatTable.add(edit self, row: [u64], hash: u64, hash_of: pure fn([u64]) -> u64) -> u32
    fails Full {
  require row.size == @width
  proved require not @known.has(row)

  // Growing mustn't move a row away from where its hash will look for it.
  proved require @is_hashed_by(hash_of) and hash == hash_of(row)

  claim @is_hashed_by(hash_of)
  claim @known == if succeeds { old @known + [row] } else { old @known }
  claim fails == (old @size >= @max_size)
  claim if fails { identical(self, old self) }
  claim if succeeds { result == old @size }
  claim @width == old @width

  if @size >= @max_size { fail Full {} }
  if @size >= @index.room { @rebuild(@size, max(@index.slots.size * 2, 16), hash_of) }

  number = u32(@size)
  @index.place(number, hash)
  @rows.extend(row)
  @size += 1
  @known = proof_only(@known + [row])
  number
}

// Forgets the rows from this number on. The others have to be indexed again.
pub fn FlatTable.truncate(edit self, size: Size, hash_of: pure fn([u64]) -> u64) {
  require size <= @size

  claim @known == (old @known)[..size] and @is_hashed_by(hash_of)

  @rebuild(size, @index.slots.size, hash_of)
}

// Keeps the first rows, and gives them a new index.
fn FlatTable.rebuild(edit self, size: Size, slot_count: Size, hash_of: pure fn([u64]) -> u64) {
  proved require size <= @size and is_slot_count(slot_count) and size <= slot_count / 8 * 7

  claim @size == size and @known == (old @known)[..size] and @rows == (old @rows)[..size * @width]
  claim @is_hashed_by(hash_of) and @index.room == slot_count / 8 * 7
  claim @width == old @width and @max_size == old @max_size

  @size = size
  @rows.truncate(size * @width)
  @known = proof_only(@known[..size])
  @index = Index.new(1)  // This frees the old slots first.
  @index = Index.new(slot_count)
  for number in 0..@size {
    invariant every at, hash in @index.hashes { hash == hash_of(@known[at]) }

    row = @rows[number * @width..(number + 1) * @width]
    @index.place(u32(number), hash_of(row))
  }
}

fn Index.new(count: Size) -> Index {
  proved require is_slot_count(count)

  claim result.hashes.is_empty() and result.room == count / 8 * 7

  Index { slots: List.filled(count, empty), tag_bits: u32.wrap(~(count - 1)), room: count / 8 * 7 }
}

// The newest row is the likeliest to be looked for, so it takes its home slot, and whatever was
// there moves to the end of the run.
fn Index.place(edit self, number: u32, hash: u64) {
  proved require number == @hashes.size and number < @room

  claim @hashes == old @hashes + [hash] and @room == old @room

  first = home(hash, @slots.size)
  spec gap = @gap()
  var at = first
  while @slots[at] != empty {
    invariant every passed in 0..@slots.size {
      if is_between(first, passed, at) { @slots[passed] != empty }
    }

    decreases distance(at, gap, @slots.size)

    at = next(at, @slots.size)
  }

  entry = @tag(hash) | (number + 1)
  proof tag_leaves_number(@tag_bits, @slots.size, hash, number + 1)
  @slots[at] = @slots[first]
  @slots[first] = entry
  @places = proof_only(@places.map(place => if place == first { at } else { place }) + [first])
  @hashes = proof_only(@hashes + [hash])
}

fn Index.tag(self, hash: u64) -> u32 { u32.wrap(hash) & @tag_bits }

// Hashes that are XORs of the same few terms can all agree in their top bits, so the slot has to
// depend on every bit, and by more than XOR.
fn home(hash: u64, slot_count: Size) -> Int {
  claim if slot_count > 0 { 0 <= result < slot_count }

  Int((hash *% golden_multiplier).mul_high(u64(slot_count)))
}

fn next(at: Int, slot_count: Size) -> Int {
  proved require is_slot_count(slot_count) and 0 <= at < slot_count

  claim result == if at + 1 == slot_count { 0 } else { at + 1 }

  (at + 1) & (slot_count - 1)
}

// A power of two.
spec fn is_slot_count(count: Size) -> Bool { count > 0 and count & (count - 1) == 0 }

// Whether a probe that starts at one slot passes `at` before it comes to another.
spec fn is_between(from: Int, at: Int, to: Int) -> Bool {
  if from <= to { from <= at < to } else { from <= at or at < to }
}

// Some slot that's empty.
spec fn Index.gap(self) -> Int {
  claim 0 <= result < @slots.size and @slots[result] == empty

  @slots.find(empty) else 0
}

// How many steps a probe takes from one slot to another.
spec fn distance(from: Int, to: Int, count: Int) -> Int {
  if from <= to { to - from } else { to + count - from }
}

// A tag takes none of the bits that a number below the count needs.
spec fn leaves_room(tag_bits: u32, count: Size) -> Bool { tag_bits & u32.wrap(count - 1) == 0 }

proof fn tag_leaves_number(tag_bits: u32, count: Size, hash: u64, low: u32) {
  require is_slot_count(count), leaves_room(tag_bits, count), 0 < low < count

  spec tag = u32.wrap(hash) & tag_bits

  claim tag | low != empty and (tag | low) & tag_bits == tag and (tag | low) & ~tag_bits == low
}

// Each row is indexed by the hash that this function gives it.
pub spec fn FlatTable.is_hashed_by(self, hash_of: pure fn([u64]) -> u64) -> Bool {
  every number, row in @known {
    row.size <= Size.max_items() and @index.hashes[number] == hash_of(row)
  }
}

// One word of a stored row.
spec fn FlatTable.word(self, number: Int, at: Int) -> u64 { @rows.get(number * @width + at) else 0 }

spec fn FlatTable.has_row(self, number: Int, row: [u64]) -> Bool {
  0 <= number < @size
    and row.size == @width
    and every at in 0..@width { @word(number, at) == row[at] }
}
