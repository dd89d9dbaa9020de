// Tells whether a row of packed words from outside is a configuration that a device can be in.

import ./device { Condition, Device }
import ./field { Field }

// The values of one controller that leave one setting on: either just those that are listed, or all
// the others. Merging the conditions into a set makes a row's test as quick for many as for one.
type Permit { listed: Set<u64> = Set(), is_only_listed: Bool = false }

fn Permit.allows(self, value: u64) -> Bool { @listed.has(value) == @is_only_listed }

// Stops allowing the values that a condition holds for.
fn Permit.restrict(edit self, condition: Condition) {
  if condition.is_negated {
    @listed = Set.of(condition.values.filter(value => @allows(value)))
    @is_only_listed = true
  } else if @is_only_listed {
    for value in condition.values { @listed.swap_remove(value) }
  } else {
    @listed.extend(condition.values)
  }
}

pub type RowCheck {
  fields: List<Field>,
  maxes: List<u64>,
  used_bits: List<u64>,                // For each word, the bits that belong to some setting.
  permits: Map<(Size, Size), Permit>,  // By setting and controller.
}

pub fn RowCheck.new(device: Device) -> RowCheck {
  maxes = device.maxes()
  fields = field.pack(maxes)
  var used_bits = List.filled(field.word_count(fields), u64(0))
  for place in fields { used_bits[place.word] |= place.mask() }

  var permits = Map<(Size, Size), Permit>()
  for index, setting in device.settings {
    for condition in setting.off_when {
      permits.get_or_insert((index, condition.controller), Permit {}).restrict(condition)
    }
  }

  RowCheck { fields, maxes, used_bits, permits }
}

// No bit is set outside the fields, no value is over its maximum, and a setting that's off is 0.
pub fn RowCheck.accepts(self, row: [u64]) -> Bool {
  require row.size == @used_bits.size

  for at, word in row {
    if word & ~@used_bits[at] != 0 { return false }
  }

  for setting, max in @maxes {
    if @value_in(row, setting) > max { return false }
  }

  for (setting, controller), permit in @permits {
    if @value_in(row, setting) != 0 and not permit.allows(@value_in(row, controller)) {
      return false
    }
  }

  true
}

inline fn RowCheck.value_in(self, row: [u64], setting: Size) -> u64 {
  place = @fields[setting]
  place.extract(row[place.word])
}
