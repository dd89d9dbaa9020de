// Tells whether a row of packed words from outside is a configuration that a device can be in.

part proofs/row_check

import ./device { Condition, Device }
import ./field { Field }

// The values of one controller that leave one setting on: either just those that are listed, or all
// the others.
type Permit { listed: Set<u64> = Set(), is_only_listed: Bool = false }

fn Permit.allows(self, value: u64) -> Bool { @listed.has(value) == @is_only_listed }

// Stops allowing the values that a condition holds for.
fn Permit.restrict(edit self, condition: Condition) {
  claim every value: u64 {
    @allows(value) == ((old self).allows(value) and not condition.holds_for(value))
  }

  if condition.is_negated {
    @listed = Set.of(condition.values.filter(value => @allows(value)))
    @is_only_listed = true
  } else if @is_only_listed {
    for value in condition.values { @listed.swap_remove(value) }
  } else {
    @listed.extend(condition.values)
  }
}

// The bits of one word that one controller can switch off. Unlike a Lookup, it keeps how each
// listed value differs from the usual. It's built a setting at a time, and each may change `usual`,
// which in a Lookup would mean rewriting all the values that the earlier settings had listed.
type OffBits {
  reach: u64 = 0,
  usual: u64 = 0,                     // Those that are off for a value that no permit lists.
  exceptions: Map<u64, u64> = Map(),  // Those that differ from that, for each value that one does.
}
  claim every value: u64 { (@usual ^ (@exceptions.get(value) else 0)) & ~@reach == 0 }

fn OffBits.for_value(self, value: u64) -> u64 { @usual ^ (@exceptions.get(value) else 0) }

fn OffBits.add(edit self, bits: u64, permit: Permit) {
  claim @reach == old @reach | bits
  claim every value: u64 {
    @for_value(value) == (old self).for_value(value) ^ if permit.allows(value) { 0 } else { bits }
  }

  spec before = self
  @reach |= bits
  if permit.is_only_listed { @usual ^= bits }
  toggle_all(edit @exceptions, permit.listed, bits)
  prove every value: u64 {
    off = @usual ^ (@exceptions.get(value) else 0)
    off & ~@reach == 0
      and off == before.for_value(value) ^ if permit.allows(value) { 0 } else { bits }
  } by {
    toggles_twice(before.usual, before.exceptions.get(value) else 0, bits)
    stays_in_reach(before.for_value(value), before.reach, bits)
  }
}

fn toggle_all(edit exceptions: Map<u64, u64>, values: Set<u64>, bits: u64) {
  claim every value: u64 {
    before = (old exceptions).get(value) else 0
    (exceptions.get(value) else 0) == if values.has(value) { before ^ bits } else { before }
  }

  spec start = exceptions
  for value in values {
    invariant every other: u64 {
      before = start.get(other) else 0
      is_done = values.has(other) and not _rest.has(other)
      (exceptions.get(other) else 0) == if is_done { before ^ bits } else { before }
    }

    exceptions.get_or_insert(value, 0) ^= bits
  }
}

// What all the conditions on one setting switch off, so that a row can be tested a word at a time.
type Influence {
  harmless: Permit = Permit {},  // The values that switch nothing off.
  by_word: Map<Size, OffBits> = Map(),
}
  claim every _, off in @by_word {
    every value: u64 { off.for_value(value) == 0 or not @harmless.allows(value) }
  }

fn Influence.add(edit self, index: Size, place: Field, permit: Permit) {
  claim every word, _ in @by_word { word == place.word or (old @by_word).has(word) }
  claim every word: Size {
    every value: u64 {
      is_changed = word == place.word and not permit.allows(value)
      @off_bits(word, value)
        == (old self).off_bits(word, value) ^ if is_changed { place.mask() } else { 0 }
    }
  }

  values = permit.listed.keys()
  @harmless.restrict(Condition { controller: index, values, is_negated: permit.is_only_listed })
  @by_word.get_or_insert(place.word, OffBits {}).add(place.mask(), permit)
}

// Everything that this value switches off is 0 in the row.
inline fn Influence.accepts(self, value: u64, row: [u64]) -> Bool {
  proved require every word, _ in @by_word { word < row.size }

  claim result == every word, bits in row { bits & @off_bits(word, value) == 0 }

  prove every word, off in @by_word {
    row[word] & off.reach != 0 or row[word] & off.for_value(value) == 0
  } by {
    misses_reach(off.for_value(value), off.reach, row[word])
  }

  // One word is quicker to test than to skip.
  if @by_word.size > 1 and @harmless.allows(value) { return true }
  for word, off in @by_word {
    if row[word] & off.reach != 0 and row[word] & off.for_value(value) != 0 { return false }
  }

  true
}

// The controllers in one word, and all the words that it takes to test them.
type Bank { controllers: List<Size> = [], words: Set<Size> = Set() }

pub type RowCheck {
  pub readonly fields: List<Field>,
  pub readonly used_bits: List<u64>,  // For each word, the bits that belong to some setting.
  maxes: Map<Size, u64>,              // Only of the settings whose fields could hold more.
  influences: List<Influence>,        // One for each setting.
  banks: List<Bank>,                  // One for each word.
  pub readonly device: ProofOnly<Device>,
}
  claim @device.is_packed_in(@fields) and are_maxes(@maxes, @device, @fields)
  claim every place in @fields { place.word < @used_bits.size }
  claim every at, bits in @used_bits { bits == field.bits_in_use(@fields, at, @fields.size) }
  claim stay_inside(@influences, @fields.size, @used_bits.size)
  claim are_influences(@influences, @device, @fields)
  claim are_banks(@banks, @influences, @fields, @fields.size) and @banks.size == @used_bits.size

pub fn RowCheck.new(device: Device) -> RowCheck {
  claim identical(result.device, device) and result.fields == field.pack(device.maxes())
  claim result.used_bits.size == field.word_count(result.fields)

  fields = field.pack(device.maxes())
  var used_bits = List.filled(field.word_count(fields), u64(0))
  for done, place in fields {
    invariant every at, bits in used_bits { bits == field.bits_in_use(fields, at, done) }

    used_bits[place.word] |= place.mask()
  }

  influences = influences_of(device, fields, proof_only(used_bits.size))
  RowCheck {
    maxes: maxes_of(device, fields),
    banks: banks_of(influences, fields, used_bits.size),
    influences,
    fields,
    used_bits,
    device: proof_only(device),
  }
}

fn maxes_of(device: Device, fields: [Field]) -> Map<Size, u64> {
  proved require fields.size == device.settings.size

  claim are_maxes(result, device, fields)

  var maxes = Map<Size, u64>()
  for index, setting in device.settings {
    if setting.max < fields[index].extract(u64.max_value()) { maxes[index] = setting.max }
  }

  maxes
}

// By setting and controller.
fn permits_of(device: Device) -> Map<(Size, Size), Permit> {
  claim are_permits(result, device, device.settings.size, 0)

  var permits = Map<(Size, Size), Permit>()
  for index, setting in device.settings {
    for done, condition in setting.off_when {
      invariant are_permits(permits, device, index, done)

      permits.get_or_insert((index, condition.controller), Permit {}).restrict(condition)
    }
  }

  permits
}

fn influences_of(device: Device, fields: [Field], width: ProofOnly<Int>) -> List<Influence> {
  proved require device.is_packed_in(fields) and every place in fields { place.word < width }

  claim stay_inside(result, fields.size, width) and are_influences(result, device, fields)

  permits = permits_of(device)
  var influences = List.filled(fields.size, Influence {})
  spec var added = List<(Size, Size)>()
  proof starts_empty(influences, device, fields)
  for (setting, index), permit in permits {
    invariant stay_inside(influences, fields.size, width)
    invariant every key: (Size, Size) {
      added.has(key) == (permits.has(key) and not _rest.has(key))
    }

    invariant have_added(influences, device, fields, added)

    spec before = influences
    influences[index].add(index, fields[setting], permit)
    prove every value: u64 {
      permit.allows(value) != is_off_by(device, setting, index, value)
    }

    proof adds_permit(before, influences, device, fields, added, setting, index)
    spec added = added + [(setting, index)]
  }

  proof adds_all(influences, device, fields, added)
  influences
}

fn banks_of(influences: [Influence], fields: [Field], width: Size) -> List<Bank> {
  proved require stay_inside(influences, fields.size, width)

  claim are_banks(result, influences, fields, fields.size) and result.size == width

  var banks = List.filled(width, Bank {})
  for index, influence in influences {
    invariant are_banks(banks, influences, fields, index) and banks.size == width

    if influence.by_word.is_empty() { continue }
    own = fields[index].word
    edit bank = banks[own]
    bank.controllers.push(index)
    bank.words.add(own)
    bank.words.extend(influence.by_word.keys())
  }

  banks
}

// No bit is set outside the fields, no value is over its maximum, and a setting that's off is 0.
// It's quicker if the row is much like one that's known to be good.
pub fn RowCheck.accepts(self, row: [u64], good: [u64]? = none) -> Bool {
  require row.size == @used_bits.size
  proved require if good is some(known) {
    known.size == row.size and is_configuration(@device, @fields, known)
  }

  claim result == is_configuration(@device, @fields, row)

  for at, word in row {
    invariant every earlier in 0..at {
      row[earlier] & ~field.bits_in_use(@fields, earlier, @fields.size) == 0
    }

    if word & ~@used_bits[at] != 0 { return false }
  }

  proof maxes_decide(self, row)
  proof influences_decide(self, row)
  @maxes.all((setting, max) => @value_in(row, setting) <= max)
    and @banks.all(bank => @passes(bank, row, good))
}

inline fn RowCheck.passes(self, bank: Bank, row: [u64], good: [u64]?) -> Bool {
  proved require row.size == @used_bits.size and bank.is_whole(@influences, @fields, row.size)
  proved require if good is some(known) {
    known.size == row.size and is_configuration(@device, @fields, known)
  }

  claim result == every index in bank.controllers { @is_obeyed(row, index) }

  if good is some(known) and bank.words.all(word => row[word] == known[word]) {
    proof obeys_alike(self, bank, row, known)
    return true
  }

  bank.controllers.all(index => @influences[index].accepts(@value_in(row, index), row))
}

inline fn RowCheck.value_in(self, row: [u64], setting: Size) -> u64 {
  place = @fields[setting]
  place.extract(row[place.word])
}

pub spec fn is_configuration(device: Device, fields: [Field], row: [u64]) -> Bool {
  field.has_no_stray_bits(fields, row) and device.can_have(field.unpack(fields, row))
}
