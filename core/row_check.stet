// Tells whether a row of packed words from outside is a configuration that a device can be in.

part proofs/row_check

import ./device { Condition, Device }
import ./field { Field }

// The values of one controller that leave one setting on: either just those that are listed, or all
// the others. Merging the conditions into a set makes a row's test as quick for many as for one.
type Permit { listed: Set<u64> = Set(), is_only_listed: Bool = false }

fn Permit.allows(self, value: u64) -> Bool { @listed.has(value) == @is_only_listed }

// Stops allowing the values that a condition holds for.
fn Permit.restrict(edit self, condition: Condition) {
  claim every value: u64 {
    @allows(value) == ((old self).allows(value) and not condition.holds_for(value))
  }

  if condition.is_negated {
    @listed = Set.of(condition.values.filter(value => @allows(value)))
    @is_only_listed = true
  } else if @is_only_listed {
    for value in condition.values { @listed.swap_remove(value) }
  } else {
    @listed.extend(condition.values)
  }
}

pub type RowCheck {
  pub readonly fields: List<Field>,
  maxes: List<u64>,
  pub readonly used_bits: List<u64>,   // For each word, the bits that belong to some setting.
  permits: Map<(Size, Size), Permit>,  // By setting and controller.
  pub readonly device: ProofOnly<Device>,
}
  claim @maxes.size == @fields.size and @fields.size == @device.settings.size
  claim every at, setting in @device.settings { @maxes[at] == setting.max }
  claim every place in @fields { place.word < @used_bits.size }
  claim every at, bits in @used_bits { bits == field.bits_in_use(@fields, at, @fields.size) }
  claim are_permits(@permits, @device, @fields.size, 0)

pub fn RowCheck.new(device: Device) -> RowCheck {
  claim identical(result.device, device) and result.fields == field.pack(device.maxes())
  claim result.used_bits.size == field.word_count(result.fields)

  maxes = device.maxes()
  fields = field.pack(maxes)
  var used_bits = List.filled(field.word_count(fields), u64(0))
  for done, place in fields {
    invariant every at, bits in used_bits { bits == field.bits_in_use(fields, at, done) }

    used_bits[place.word] |= place.mask()
  }

  var permits = Map<(Size, Size), Permit>()
  for index, setting in device.settings {
    for done, condition in setting.off_when {
      invariant are_permits(permits, device, index, done)

      permits.get_or_insert((index, condition.controller), Permit {}).restrict(condition)
    }
  }

  RowCheck { fields, maxes, used_bits, permits, device: proof_only(device) }
}

// No bit is set outside the fields, no value is over its maximum, and a setting that's off is 0.
pub fn RowCheck.accepts(self, row: [u64]) -> Bool {
  require row.size == @used_bits.size

  claim result == is_configuration(@device, @fields, row)

  for at, word in row {
    invariant every earlier in 0..at {
      row[earlier] & ~field.bits_in_use(@fields, earlier, @fields.size) == 0
    }

    if word & ~@used_bits[at] != 0 { return false }
  }

  for setting, max in @maxes {
    if @value_in(row, setting) > max { return false }
  }

  for (setting, controller), permit in @permits {
    if @value_in(row, setting) != 0 and not permit.allows(@value_in(row, controller)) {
      return false
    }
  }

  true
}

inline fn RowCheck.value_in(self, row: [u64], setting: Size) -> u64 {
  place = @fields[setting]
  place.extract(row[place.word])
}

pub spec fn is_configuration(device: Device, fields: [Field], row: [u64]) -> Bool {
  field.has_no_stray_bits(fields, row) and device.can_have(field.unpack(fields, row))
}
