// Why merging conditions, first by setting and then by word, loses none of them.

part of row_check

// The permits stand for the conditions of the settings before this one, and its first few.
spec fn are_permits(
  permits: Map<(Size, Size), Permit>,
  device: Device,
  last: Int,
  done: Int,
) -> Bool {
  (every index, setting in device.settings {
    every at, condition in setting.off_when {
      if index < last or (index == last and at < done) {
        permits.has((Size(index), condition.controller))
      }
    }
  })
    and every key, permit in permits {
      key.1 < key.0 < device.settings.size and every value: u64 {
        permit.allows(value) == every at, condition in device.settings[key.0].off_when {
          if condition.controller == key.1 and (key.0 < last or (key.0 == last and at < done)) {
            not condition.holds_for(value)
          }
        }
      }
    }
}

spec fn are_maxes(maxes: Map<Size, u64>, device: Device, fields: [Field]) -> Bool {
  (every index, max in maxes {
    index < fields.size and device.settings.get(index)?.max == max
  })
    and every index, setting in device.settings {
      maxes.has(index) or (index < fields.size and fields[index].largest() <= setting.max)
    }
}

spec fn stay_inside(influences: [Influence], count: Int, width: Int) -> Bool {
  influences.size == count and every influence in influences {
    every word, _ in influence.by_word { word < width }
  }
}

// It has every word that its controllers read.
spec fn Bank.is_whole(self, influences: [Influence], fields: [Field], width: Int) -> Bool {
  (every word in @words { word < width }) and every index in @controllers {
    index < influences.size
      and index < fields.size
      and @words.has(fields[index].word)
      and every word, _ in influences[index].by_word { @words.has(word) }
  }
}

// Each of the first count settings that reaches a word is in its word's bank.
spec fn are_banks(banks: [Bank], influences: [Influence], fields: [Field], count: Int) -> Bool {
  (every bank in banks { bank.is_whole(influences, fields, banks.size) })
    and every index, influence in influences {
      index >= count
        or influence.by_word.is_empty()
        or (fields.get(index) is some(place)
          and banks.get(place.word) is some(bank)
          and any member in bank.controllers { member == index })
    }
}

spec fn Influence.off_bits(self, word: Size, value: u64) -> u64 {
  if @by_word.get(word) is some(off) { off.for_value(value) } else { 0 }
}

spec fn off_bits(influences: [Influence], index: Size, word: Size, value: u64) -> u64 {
  if influences.get(index) is some(influence) { influence.off_bits(word, value) } else { 0 }
}

// This value of this controller switches the setting off.
spec fn is_off_by(device: Device, setting: Int, index: Int, value: u64) -> Bool {
  0 <= setting < device.settings.size and any condition in device.settings[setting].off_when {
    condition.controller == index and condition.holds_for(value)
  }
}

// A controller's bits for a value are those of the settings that it switches off.
spec fn are_influences(influences: [Influence], device: Device, fields: [Field]) -> Bool {
  opaque

  every setting, place in fields {
    every index: Size {
      every value: u64 {
        place.is_filled(
          off_bits(influences, index, place.word, value),
          is_off_by(device, setting, index, value),
        )
      }
    }
  }
}

// The same, for just these pairs of a setting and a controller.
spec fn have_added(
  influences: [Influence],
  device: Device,
  fields: [Field],
  added: [(Size, Size)],
) -> Bool {
  opaque

  every setting, place in fields {
    every index: Size {
      every value: u64 {
        is_added = any key in added { key.0 == setting and key.1 == index }
        place.is_filled(
          off_bits(influences, index, place.word, value),
          is_added and is_off_by(device, setting, index, value),
        )
      }
    }
  }
}

proof fn toggles_twice(left: u64, right: u64, bits: u64) {
  claim (left ^ bits) ^ (right ^ bits) == left ^ right
  claim (left ^ bits) ^ right == (left ^ right) ^ bits
  claim left ^ (right ^ bits) == (left ^ right) ^ bits
}

proof fn stays_in_reach(off: u64, reach: u64, bits: u64) {
  require off & ~reach == 0

  claim off & ~(reach | bits) == 0 and (off ^ bits) & ~(reach | bits) == 0
}

proof fn misses_reach(off: u64, reach: u64, word: u64) {
  require off & ~reach == 0

  claim word & reach != 0 or word & off == 0
}

proof fn starts_empty(influences: [Influence], device: Device, fields: [Field]) {
  require every influence in influences { influence.by_word.is_empty() }

  claim have_added(influences, device, fields, [])
}

proof fn adds_permit(
  before: [Influence],
  after: [Influence],
  device: Device,
  fields: [Field],
  added: [(Size, Size)],
  member: Size,
  owner: Size,
) {
  require field.is_packing(fields), member < fields.size
  require have_added(before, device, fields, added), not added.has((member, owner))
  require every index: Size {
    every word: Size {
      every value: u64 {
        is_changed =
          index == owner and word == fields[member].word and is_off_by(device, member, owner, value)
        off_bits(after, index, word, value)
          == off_bits(before, index, word, value)
            ^ if is_changed { fields[member].mask() } else { 0 }
      }
    }
  }

  spec wider = added + [(member, owner)]

  claim have_added(after, device, fields, wider)

  prove every setting, place in fields {
    every index: Size {
      every value: u64 {
        is_added = any key in wider { key.0 == setting and key.1 == index }
        place.is_filled(
          off_bits(after, index, place.word, value),
          is_added and is_off_by(device, setting, index, value),
        )
      }
    }
  } by {
    earlier = off_bits(before, index, place.word, value)
    later = off_bits(after, index, place.word, value)
    was_added = any key in added { key.0 == setting and key.1 == index }
    is_off = is_off_by(device, setting, index, value)
    prove place.is_filled(earlier, was_added and is_off)
    is_changed = index == owner
      and place.word == fields[member].word
      and is_off_by(device, member, owner, value)
    prove later == if is_changed { earlier ^ fields[member].mask() } else { earlier }
    if is_changed { field.toggles_one(fields, earlier, member, setting) }
    if setting == member and index == owner { prove place.is_filled(later, is_off) }
  }
}

proof fn adds_all(influences: [Influence], device: Device, fields: [Field], added: [(Size, Size)]) {
  require have_added(influences, device, fields, added)
  require every setting, declared in device.settings {
    every condition in declared.off_when { added.has((Size(setting), condition.controller)) }
  }

  claim are_influences(influences, device, fields)
}

proof fn maxes_decide(check: RowCheck, row: [u64]) {
  claim (every setting, max in check.maxes { check.fields[setting].read(row) <= max })
    == every setting, place in check.fields {
      place.read(row) <= check.device.settings[setting].max
    }
}

// The row has none of the bits that this setting's value in it switches off.
spec fn RowCheck.is_obeyed(self, row: [u64], index: Size) -> Bool {
  index < @fields.size and every word, bits in row {
    bits & off_bits(@influences, index, Size(word), @fields[index].read(row)) == 0
  }
}

spec fn RowCheck.are_obeyed(self, row: [u64]) -> Bool {
  every bank in @banks {
    every index in bank.controllers { @is_obeyed(row, index) }
  }
}

proof fn influences_decide(check: RowCheck, row: [u64]) {
  require row.size == check.used_bits.size, field.has_no_stray_bits(check.fields, row)

  spec values = field.unpack(check.fields, row)

  claim check.are_obeyed(row)
    == every setting, value in values { value == 0 or not check.device.is_off(setting, values) }

  if check.are_obeyed(row) {
    prove every setting, declared in check.device.settings {
      every condition in declared.off_when {
        values[setting] == 0 or not condition.holds_for(values[condition.controller])
      }
    } by {
      prove check.is_obeyed(row, condition.controller)
      reads_off_bits(check, row, setting, condition.controller)
    }
  }

  if every setting, value in values { value == 0 or not check.device.is_off(setting, values) } {
    prove every bank in check.banks {
      every index in bank.controllers { check.is_obeyed(row, index) }
    } by {
      obeys(check, row, index)
    }
  }
}

proof fn reads_off_bits(check: RowCheck, row: [u64], setting: Int, index: Size) {
  require row.size == check.used_bits.size,
    0 <= setting < check.fields.size,
    index < check.fields.size

  spec place = check.fields[setting]
  spec value = check.fields[index].read(row)
  spec off = off_bits(check.influences, index, place.word, value)

  claim (row[place.word] & off & place.mask() == 0)
    == (place.read(row) == 0 or not is_off_by(check.device, setting, index, value))

  field.masks_field(place, row[place.word], off, is_off_by(check.device, setting, index, value))
  field.bits_of_value(place, row[place.word] & off, 0)
}

proof fn obeys(check: RowCheck, row: [u64], index: Size) {
  require row.size == check.used_bits.size, field.has_no_stray_bits(check.fields, row)
  require index < check.fields.size

  spec values = field.unpack(check.fields, row)

  require every setting, value in values { value == 0 or not check.device.is_off(setting, values) }

  claim check.is_obeyed(row, index)

  prove every word, bits in row {
    bits & off_bits(check.influences, index, Size(word), values[index]) == 0
  } by {
    clash = bits & off_bits(check.influences, index, Size(word), values[index])
    prove every setting, place in check.fields {
      place.word != word or clash & place.mask() == 0
    } by {
      reads_off_bits(check, row, setting, index)
    }

    field.misses_bits_in_use(check.fields, clash, word, check.fields.size)
  }
}

proof fn obeys_alike(check: RowCheck, bank: Bank, row: [u64], good: [u64]) {
  require row.size == check.used_bits.size, bank.is_whole(check.influences, check.fields, row.size)
  require good.size == row.size, is_configuration(check.device, check.fields, good)
  require every word in bank.words { row[word] == good[word] }

  claim every index in bank.controllers { check.is_obeyed(row, index) } by {
    obeys(check, good, index)
  }
}
