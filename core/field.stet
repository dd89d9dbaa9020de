// Packs settings into 64-bit words.

// Where one setting is kept. The unit is its lowest bit, and `others` has the word's other bits.
pub data Field { word: Size, unit: u64, others: u64 } where unit != 0

pub fn Field.mask(self) -> u64 { ~@others }

pub fn Field.extract(self, word: u64) -> u64 { (word & @mask()) >> @unit.trailing_zeros() }

// Multiplying takes fewer instructions than shifting by a variable does.
pub inline fn Field.insert(self, word: u64, value: u64) -> u64 {
  require value <= u64.max_value() / @unit

  (word & @others) | (value * @unit)
}

// Gives each setting just enough bits for its largest value. No field crosses a word, and they stay
// in order, since settings that are declared together tend to change together.
pub fn pack(maxes: [u64]) -> List<Field> {
  var fields = List<Field>(), word = 0, used = 0
  for largest in maxes {
    width = max(largest.bit_width(), 1)
    if used + width > 64 {
      word += 1
      used = 0
    }

    mask = (u64.max_value() >> (64 - width)) << used
    fields.push(Field { word, unit: u64(1) << used, others: ~mask })
    used += width
  }

  fields
}

pub fn word_count(fields: [Field]) -> Size {
  if fields.last() is some(last) { last.word + 1 } else { 0 }
}
