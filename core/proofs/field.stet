// Facts about bits, for the proofs that use fields.

part of field

spec fn is_at(field: Field, shift: Int, width: Int) -> Bool {
  0 <= shift
    and 1 <= width
    and shift + width <= 64
    and field.unit == u64(1) << shift
    and field.mask() == (u64.max_value() >> (64 - width)) << shift
}

proof fn is_placed(field: Field, shift: Int, width: Int) {
  require is_at(field, shift, width)

  claim field.is_run()
  claim field.largest() == (1 << width) - 1
  claim field.mask() < 1 << (shift + width)
  claim 1 << shift <= 1 << (shift + width)
}

proof fn is_above(field: Field, below: u64, shift: Int, width: Int) {
  require is_at(field, shift, width), below < 1 << shift

  claim below & field.mask() == 0
}

pub proof fn reads_back(field: Field, word: u64, value: u64) {
  require field.is_run(), value <= field.largest(), value <= u64.max_value() / field.unit

  claim field.extract(field.insert(word, value)) == value
  claim field.insert(word, value) & field.others == word & field.others

  shift = field.unit.trailing_zeros()
  prove shift < 64 and field.unit == u64(1) << shift
  moved = value <<% shift
  prove moved & field.others == 0 and moved >> shift == value by { is_inside(field, value) }
  prove field.insert(word, value) == (word & field.others) | moved
}

proof fn is_inside(field: Field, value: u64) {
  require field.is_run(), value <= field.largest(), field.unit.trailing_zeros() < 64

  spec shift = field.unit.trailing_zeros()

  claim (value <<% shift) & field.others == 0 and (value <<% shift) >> shift == value
}

pub proof fn bits_of_value(field: Field, left: u64, right: u64) {
  require field.is_run()

  claim (field.extract(left) == field.extract(right))
    == (left & field.mask() == right & field.mask())
  claim field.mask() != 0 and field.extract(0) == 0
}

proof fn is_in_use(fields: [Field], at: Int, count: Int) {
  require 0 <= at < count <= fields.size

  claim fields[at].mask() & ~bits_in_use(fields, fields[at].word, count) == 0

  if at < count - 1 { is_in_use(fields, at, count - 1) }
}

// Writing a field changes its value, and nothing else.
pub proof fn writes_one(fields: [Field], words: [u64], at: Int, value: u64) {
  require is_packing(fields), 0 <= at < fields.size, fields[at].word < words.size
  require value <= fields[at].largest(), value <= u64.max_value() / fields[at].unit

  spec word = fields[at].word
  spec after = words.with_item_at(word, fields[at].insert(words[word], value))

  claim every other, field in fields {
    field.read(after) == if other == at { value } else { field.read(words) }
  }

  claim if has_no_stray_bits(fields, words) { has_no_stray_bits(fields, after) }

  reads_back(fields[at], words[word], value)
  is_in_use(fields, at, fields.size)
  prove every other, field in fields {
    if other != at and field.word == word {
      field.extract(after[word]) == field.extract(words[word])
    }
  } by {
    keeps_neighbor(fields[at], field, words[word], after[word])
  }

  prove if words[word] & ~bits_in_use(fields, word, fields.size) == 0 {
    after[word] & ~bits_in_use(fields, word, fields.size) == 0
  }
}

proof fn keeps_neighbor(field: Field, neighbor: Field, before: u64, after: u64) {
  require field.mask() & neighbor.mask() == 0, before & field.others == after & field.others

  claim neighbor.extract(before) == neighbor.extract(after)

  prove before & neighbor.mask() == after & neighbor.mask()
}

// Equal values are packed into equal words.
pub proof fn packs_one_way(fields: [Field], left: [u64], right: [u64]) {
  require is_packing(fields), left.size == right.size
  require has_no_stray_bits(fields, left), has_no_stray_bits(fields, right)

  claim (unpack(fields, left) == unpack(fields, right)) == (left == right)

  if unpack(fields, left) == unpack(fields, right) {
    prove every at in 0..left.size { left[at] == right[at] } by {
      same_bits_in_use(fields, left, right, at, fields.size)
    }
  }
}

proof fn same_bits_in_use(fields: [Field], left: [u64], right: [u64], word: Int, count: Int) {
  require is_packing(fields), 0 <= word < left.size, word < right.size, 0 <= count <= fields.size
  require every field in fields { field.read(left) == field.read(right) }

  claim (left[word] ^ right[word]) & bits_in_use(fields, word, count) == 0

  if count == 0 { return }
  same_bits_in_use(fields, left, right, word, count - 1)
  bits_of_value(fields[count - 1], left[word], right[word])
}

pub proof fn adds_field(fields: [Field], bits: u64, at: Int) {
  require is_packing(fields), 0 <= at < fields.size

  claim every other, field in fields {
    if field.word == fields[at].word {
      (bits | fields[at].mask()) & field.mask()
        == if other == at { field.mask() } else { bits & field.mask() }
    }
  } by {
    // Without this step, the proof isn't found in a driver's release.
    adds_bits(bits, fields[at].mask(), field.mask())
  }
}

proof fn adds_bits(bits: u64, added: u64, mask: u64) {
  claim (bits | mask) & mask == mask
  claim if added & mask == 0 { (bits | added) & mask == bits & mask }
}

pub proof fn toggles_field(field: Field, left: u64, right: u64) {
  claim (left ^ right) & field.mask() == (left & field.mask()) ^ (right & field.mask())
}

pub proof fn masks_field(field: Field, stored: u64, enabled: u64, is_enabled: Bool) {
  require field.is_run(), field.is_filled(enabled, is_enabled)

  claim field.extract(stored & enabled) == if is_enabled { field.extract(stored) } else { 0 }
  claim (enabled & field.mask() != 0) == is_enabled
}

// Replacing the enabled bits with a row's changes just the fields that are enabled.
pub proof fn merges_field(field: Field, stored: u64, enabled: u64, word: u64, is_enabled: Bool) {
  require field.is_run(), field.is_filled(enabled, is_enabled)
  require is_enabled or field.extract(word) == 0

  spec merged = (stored & ~enabled) | word
  spec source = if is_enabled { word } else { stored }

  claim field.extract(merged) == field.extract(source)

  bits_of_value(field, word, 0)
  prove merged & field.mask() == source & field.mask()
}

pub proof fn misses_bits_in_use(fields: [Field], bits: u64, word: Int, count: Int) {
  require 0 <= count <= fields.size
  require every field in fields { field.word != word or bits & field.mask() == 0 }

  claim bits & bits_in_use(fields, word, count) == 0

  if count > 0 { misses_bits_in_use(fields, bits, word, count - 1) }
}

pub proof fn toggles_one(fields: [Field], bits: u64, at: Int, other: Int) {
  require is_packing(fields), 0 <= at < fields.size, 0 <= other < fields.size
  require fields[other].word == fields[at].word

  spec mask = fields[other].mask()
  spec toggled = bits ^ fields[at].mask()

  claim if other == at {
    bits & mask != 0 or toggled & mask == mask
  } else {
    toggled & mask == bits & mask
  }
}
