// Packs settings into 64-bit words.

part proofs/field

// Where one setting is kept. The unit is its lowest bit, and `others` has the word's other bits.
pub data Field { word: Size, unit: u64, others: u64 } where unit != 0

pub fn Field.mask(self) -> u64 { ~@others }

pub fn Field.extract(self, word: u64) -> u64 { (word & @mask()) >> @unit.trailing_zeros() }

// Multiplying takes fewer instructions than shifting by a variable does.
pub inline fn Field.insert(self, word: u64, value: u64) -> u64 {
  require value <= u64.max_value() / @unit

  (word & @others) | (value * @unit)
}

// Gives each setting just enough bits for its largest value. No field crosses a word, and they stay
// in order, since settings that are declared together tend to change together.
pub fn pack(maxes: [u64]) -> List<Field> {
  claim result.size == maxes.size and is_packing(result)
  claim every at, field in result { maxes[at] <= field.largest() }
  claim every field in result { field.word < word_count(result) }

  var fields = List<Field>(), word = 0, used = 0
  for done, largest in maxes {
    // The fields so far don't overlap, and all lie below the next free bit.
    invariant fields.size == done and is_packing(fields) and 0 <= used <= 64 and 0 <= word <= done
    invariant every field in fields {
      field.word < word or (field.word == word and field.mask() < 1 << used)
    }

    width = max(largest.bit_width(), 1)
    if used + width > 64 {
      word += 1
      used = 0
    }

    mask = (u64.max_value() >> (64 - width)) << used
    field = Field { word, unit: u64(1) << used, others: ~mask }
    proof is_placed(field, used, width)
    prove every earlier in fields { earlier.word < word or earlier.mask() & field.mask() == 0 } by {
      if earlier.word == word { is_above(field, earlier.mask(), used, width) }
    }

    fields.push(field)
    used += width
  }

  fields
}

pub fn word_count(fields: [Field]) -> Size {
  if fields.last() is some(last) { last.word + 1 } else { 0 }
}

// The field's bits are all together, and start at its unit.
pub spec fn Field.is_run(self) -> Bool {
  opaque

  @unit & (@unit - 1) == 0
    and @mask() & (@unit - 1) == 0
    and @mask() & @unit != 0
    and (@mask() +% @unit) & @mask() == 0
}

// The largest value that the field has room for.
pub spec fn Field.largest(self) -> u64 { @extract(u64.max_value()) }

// No two fields share a bit.
pub spec fn is_packing(fields: [Field]) -> Bool {
  every at, field in fields {
    field.is_run() and every other_at, other in fields {
      other_at == at or other.word != field.word or other.mask() & field.mask() == 0
    }
  }
}

pub spec fn Field.read(self, words: [u64]) -> u64 { @extract(words.get(@word) else 0) }

// Every bit that's set belongs to some field, so the fields' values decide the words.
pub spec fn has_no_stray_bits(fields: [Field], words: [u64]) -> Bool {
  every at, word in words { word & ~bits_in_use(fields, at, fields.size) == 0 }
}

// The bits of one word that the first count fields have.
pub spec fn bits_in_use(fields: [Field], word: Int, count: Int) -> u64 {
  if count <= 0 or count > fields.size { return 0 }
  field = fields[count - 1]
  bits_in_use(fields, word, count - 1) | if field.word == word { field.mask() } else { 0 }
}

pub spec fn unpack(fields: [Field], words: [u64]) -> [u64] {
  fields.map(field => field.read(words))
}

// The word has all of the field's bits, or else none of them.
pub spec fn Field.is_filled(self, bits: u64, is_set: Bool) -> Bool {
  bits & @mask() == if is_set { @mask() } else { 0 }
}
