// A set of numbers below a fixed limit that gives them back smallest first. It never allocates, and
// adding or popping a number touches only a few words, however far apart the numbers are.

// The words are a tree with 64 children to a node, and word 0 is its root. Counting through all of
// their bits, bit n is set while word n isn't 0. The numbers' own bits start at `first`, which is
// the first bit of the lowest level.
pub type Worklist { words: List<u64>, first: Size }
  claim 0 < @words.size <= @first
  claim not is_set(@words, 0)
  claim every bit in 1..@first { is_set(@words, bit) == ((@words.get(bit) else 0) != 0) }

pub fn Worklist.new(limit: Size) -> Worklist {
  claim result.is_empty()

  var first = 1
  while first * 63 < limit { first *= 64 }

  Worklist { words: List.filled((first + limit).ceil_div(64), u64(0)), first }
}

pub inline fn Worklist.add(edit self, number: Size) {
  claim every other: Size { @has(other) == (other == number or (old self).has(other)) }

  spec before = @words
  var bit = @first + number
  while bit != 0 {
    invariant not is_set(@words, 0) and (bit == @first + number or (@words.get(bit) else 0) != 0)
    invariant every at in 1..@first {
      at == bit or is_set(@words, at) == ((@words.get(at) else 0) != 0)
    }

    invariant every other: Size {
      is_set(@words, @first + other)
        == (is_set(before, @first + other) or (other == number and bit < @first))
    }

    set_bit(edit @words, bit)
    bit /= 64
  }
}

pub inline fn Worklist.add_all(edit self, numbers: [Size]) {
  claim every other: Size { @has(other) == (numbers.has(other) or (old self).has(other)) }

  for number in numbers { @add(number) }
}

// This touches every word, so its time goes with the limit.
pub fn Worklist.clear(edit self) { @words.fill(0) }

// Removes the smallest number.
pub inline fn Worklist.pop(edit self) -> Size? {
  claim terminates
  claim if result is some(number) { (old self).has(number) } else { @is_empty() }
  claim every other: Size { @has(other) == (other != result and (old self).has(other)) }

  // A word that isn't 0 has a bit set in its parent, and so on up to the root.
  proof if @words[0] == 0 { empty_root_has_no_leaves(self, @words.size) }
  if @words[0] == 0 { return none }

  var found = 0
  while found < @first {
    invariant found == 0 or (found > 0 and is_set(@words, found))
    decreases @first * 64 - found

    found = found * 64 + @words[found].trailing_zeros()
  }

  spec before = @words
  var bit = found
  while bit != 0 {
    invariant bit == found or (0 <= bit < @words.size and @words[bit] == 0)
    invariant not is_set(@words, 0)
    invariant every at in 1..@first {
      at == bit or is_set(@words, at) == ((@words.get(at) else 0) != 0)
    }

    invariant every other: Int {
      other < @first
        or is_set(@words, other) == (is_set(before, other) and (other != found or bit == found))
    }

    clear_bit(edit @words, bit)
    if @words[bit / 64] != 0 { break }
    bit /= 64
  }

  found - @first
}

inline fn set_bit(edit words: [u64], bit: Size) {
  claim every other: Size {
    is_set(words, other) == (other == bit or is_set(old words, other))
  }

  words[bit / 64] |= u64(1) << (bit % 64)
}

inline fn clear_bit(edit words: [u64], bit: Size) {
  claim every other: Size {
    is_set(words, other) == (other != bit and is_set(old words, other))
  }

  words[bit / 64] &= ~(u64(1) << (bit % 64))
}

pub spec fn Worklist.has(self, number: Int) -> Bool {
  number >= 0 and is_set(@words, @first + number)
}

// Which of the numbers below count it has, read as a binary number whose highest digit is for 0.
pub spec fn Worklist.weight(self, count: Int) -> Int {
  claim result >= 0

  if count <= 0 { 0 } else { 2 * @weight(count - 1) + Int(@has(count - 1)) }
}

// Up to and including this number, it has nothing that it didn't have before.
pub spec fn Worklist.adds_only_after(self, before: Worklist, number: Int) -> Bool {
  every other in 0..number + 1 { before.has(other) or not @has(other) }
}

// Taking a number out outweighs putting in any later ones.
pub proof fn gets_lighter(before: Worklist, after: Worklist, taken: Int, count: Int) {
  require before.has(taken), not after.has(taken), after.adds_only_after(before, taken)

  claim after.weight(count) <= before.weight(count) - Int(taken < count)

  if count > 0 { gets_lighter(before, after, taken, count - 1) }
}

pub spec fn Worklist.is_empty(self) -> Bool {
  every number: Size { not @has(number) }
}

spec fn is_set(words: [u64], bit: Int) -> Bool { has_bit(words.get(bit / 64) else 0, bit % 64) }

proof fn empty_root_has_no_leaves(list: Worklist, count: Int) {
  require list.words[0] == 0, 0 <= count <= list.words.size

  claim every at in 0..count { list.words[at] == 0 }

  if count > 0 { empty_root_has_no_leaves(list, count - 1) }
}
