// Packs settings into 64-bit words.

pub type Shift = Int where 0 <= it < 64

// Where one setting is kept. The mask is already shifted into place.
pub data Field { word: Size, shift: Shift, mask: u64 }

pub fn Field.extract(self, word: u64) -> u64 { (word & @mask) >> @shift }

pub fn Field.insert(self, word: u64, value: u64) -> u64 { (word & ~@mask) | (value << @shift) }

// Gives each setting just enough bits for its largest value. No field crosses a word, and they stay
// in order, since settings that are declared together tend to change together.
pub fn pack(maxes: [u64]) -> List<Field> {
  var fields = List<Field>(), word = 0, used = 0
  for largest in maxes {
    width = max(largest.bit_width(), 1)
    if used + width > 64 {
      word += 1
      used = 0
    }

    fields.push(Field { word, shift: used, mask: (u64.max_value() >> (64 - width)) << used })
    used += width
  }

  fields
}

pub fn word_count(fields: [Field]) -> Size {
  if fields.last() is some(last) { last.word + 1 } else { 0 }
}
