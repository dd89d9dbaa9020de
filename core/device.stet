// A caller's description of a device: its settings, and which ones switch others off.

part proofs/device

import ./field { Field }

// Refers to one setting. Nothing ties it to one device, so use it only with the device that
// returned it, and with that device's interners.
pub type Setting { internal index: Size }

pub Setting is Equal

// Where the setting is in the lists that claims speak of.
pub spec fn Setting.position(self) -> Int { @index }

// A test of one setting's effective value.
pub type Condition {
  internal controller: Size,
  internal values: List<u64>,
  internal is_negated: Bool,
}

pub fn Setting.equals(self, value: u64) -> Condition {
  claim result.controller == @index
  claim every other: u64 { result.holds_for(other) == (other == value) }

  @is_one_of([value])
}

pub fn Setting.is_one_of(self, values: [u64]) -> Condition {
  claim result.controller == @index
  claim every value: u64 { result.holds_for(value) == values.has(value) }

  Condition { controller: @index, values, is_negated: false }
}

pub fn Setting.is_none_of(self, values: [u64]) -> Condition {
  claim result.controller == @index
  claim every value: u64 { result.holds_for(value) != values.has(value) }

  Condition { controller: @index, values, is_negated: true }
}

internal fn Condition.holds_for(self, value: u64) -> Bool { @values.has(value) != @is_negated }

// A value is larger than the named setting can hold.
pub data OutOfRange { name: Text, value: u64, max: u64 }

pub OutOfRange is Shown {
  fn text(self) -> Text { "{@name} goes from 0 to {@max}, so it can't be {@value}" }
}

internal data Declaration { name: Text, max: u64, initial: u64, off_when: List<Condition> }

internal fn Declaration.out_of_range(self, value: u64) -> OutOfRange {
  OutOfRange { name: @name, value, max: @max }
}

pub type Device { internal readonly settings: List<Declaration> }
  claim every setting in @settings { setting.initial <= setting.max }

  // No setting depends on itself, or on a later one.
  claim every index, setting in @settings {
    every condition in setting.off_when { condition.controller < index }
  }

pub fn Device.new() -> Device { Device { settings: [] } }

internal fn Device.maxes(self) -> List<u64> { @settings.map(setting => setting.max) }

// Adds a setting whose values go from 0 to max. It's disabled while any condition in off_when
// holds. A condition can only be made from a setting that's already there, so no circle can be
// described.
pub fn Device.add(
  edit self,
  name: Str,
  max: u64,
  initial: u64 = 0,
  off_when: [Condition] = [],
) -> Setting fails OutOfRange {
  require off_when.all(condition => condition.controller < @settings.size)

  claim succeeds
    == (initial <= max and every condition in off_when {
      every value in condition.values { value <= (old @settings)[condition.controller].max }
    })

  claim if fails { identical(self, old self) }
  claim if succeeds {
    result.index == old @settings.size
      and @settings == old @settings + [Declaration { name, max, initial, off_when }]
  }

  declaration = Declaration { name, max, initial, off_when }
  if initial > max { fail declaration.out_of_range(initial) }

  // A value that the controller can never have is a slip that would leave a setting on or off for
  // good.
  for condition in off_when {
    controller = @settings[condition.controller]
    for value in condition.values {
      if value > controller.max { fail controller.out_of_range(value) }
    }
  }

  @settings.push(declaration)
  Setting { index: @settings.size - 1 }
}

// The two are the same, except perhaps for their initial values.
pub spec fn Device.is_like(self, other: Device) -> Bool {
  @settings.size == other.settings.size and every at, setting in @settings {
    setting.name == other.settings[at].name
      and setting.max == other.settings[at].max
      and setting.off_when == other.settings[at].off_when
  }
}

// Each setting has a field of its own, with room for all of its values.
internal spec fn Device.is_packed_in(self, fields: [Field]) -> Bool {
  fields.size == @settings.size
    and field.is_packing(fields)
    and every at, setting in @settings { setting.max <= fields[at].largest() }
}

// None of these conditions can tell the two values apart.
internal spec fn are_alike(conditions: Set<Condition>, left: u64, right: u64) -> Bool {
  every condition in conditions { condition.holds_for(left) == condition.holds_for(right) }
}

// The rule for conditions: a setting is off if any of its own holds for the effective values.
internal spec fn Device.is_off(self, setting: Int, effective: [u64]) -> Bool {
  0 <= setting < @settings.size and any condition in @settings[setting].off_when {
    condition.holds_for(effective.get(condition.controller) else 0)
  }
}

// Each setting has its value, or 0 if it's off. Only one list of effective values fits.
internal spec fn Device.gives(self, values: [u64], effective: [u64]) -> Bool {
  effective.size == @settings.size and every setting, value in effective {
    value == if @is_off(setting, effective) { 0 } else { values.get(setting) else 0 }
  }
}

// That list, worked out from scratch.
internal spec fn Device.effective(self, values: [u64]) -> [u64] {
  opaque

  @first_effective(values, @settings.size)
}

spec fn Device.first_effective(self, values: [u64], count: Int) -> [u64] {
  if count <= 0 { return [] }
  earlier = @first_effective(values, count - 1)
  earlier + [if @is_off(count - 1, earlier) { 0 } else { values.get(count - 1) else 0 }]
}

// The device can have these effective values: none is over its maximum, and any that's off is 0.
internal spec fn Device.can_have(self, effective: [u64]) -> Bool {
  effective.size == @settings.size and every setting, value in effective {
    value <= @settings[setting].max and (value == 0 or not @is_off(setting, effective))
  }
}
