// Why no switch is left stale, and so why a state keeps to the rule for conditions.

part of state

// A setting's effective value, going by the cursors and the counts.
spec fn State.visible(self, setting: Int) -> u64 {
  if setting < 0 or setting >= @slots.size or @gates().is_blocked(setting) { return 0 }
  @stored_value(setting)
}

// Testing this switch again would change nothing.
spec fn State.is_current(self, at: Int) -> Bool {
  switch = @layout.switches.get(at) else return true
  @is_holding.get(at) == switch.condition.holds_for(@visible(switch.condition.controller))
}

spec fn State.is_settled(self) -> Bool {
  every at in 0..@layout.switches.size { @is_current(at) }
}

// Only the switches of this setting and its followers may need testing.
spec fn State.is_settled_except(self, setting: Int) -> Bool {
  @layout.reactions.get(setting) is some(reaction) and every at, switch in @layout.switches {
    reaction.switches.has(at)
      or reaction.followers.has(switch.condition.controller)
      or @is_current(at)
  }
}

// Outside this range, any switch that needs testing has its controller in the worklist.
spec fn State.is_noted_outside(self, start: Int, end: Int) -> Bool {
  every at, switch in @layout.switches {
    start <= at < end or @stale.has(switch.condition.controller) or @is_current(at)
  }
}

// No controller has left the worklist, and any whose effective value has changed is in it.
spec fn State.notes_stale_from(self, before: State) -> Bool {
  every switch in before.layout.switches {
    controller = switch.condition.controller
    @stale.has(controller)
      or (not before.stale.has(controller) and @visible(controller) == before.visible(controller))
  }
}

// The tables have been told the kind of this setting's value, if they depend on it.
spec fn State.has_kind(self, setting: Int) -> Bool {
  0 <= setting < @slots.size
    and (@layout.reactions[setting].linkage is none
      or @layout.guide.sorting(setting).is_of_kind(@stored_value(setting), @slots[setting].kind))
}

proof fn reads_setting(state: State, setting: Int) {
  require state.gates().agree(), 0 <= setting < state.slots.size

  claim state.effective_value(setting) == state.visible(setting)
  claim state.is_enabled(setting) != state.gates().is_blocked(setting)

  place = state.slots[setting].field
  cell = state.effective.cells[place.word]
  field.masks_field(place, cell.stored, cell.enabled, not state.gates().is_blocked(setting))
}

// A table has a setting off just when the examples of the slots' kinds would.
proof fn follows_table(state: State, setting: Int) {
  require state.is_tracking(),
    0 <= setting < state.slots.size,
    state.layout.guide.table(setting) >= 0

  claim state.gates().is_blocked(setting) == state.layout.guide.is_off(setting, state.kinds())

  table = state.layout.guide.table(setting)
  layout.reads_entry(
    state.layout,
    table,
    state.kinds(),
    state.cursors[table].at,
    state.cursors[table].mask,
  )
}

// A quiet value is of the same kind as the last, so no condition can tell the difference.
proof fn stays_settled(before: State, after: State, setting: Int, value: u64) {
  require before.is_sound(), 0 <= setting < before.slots.size, value <= before.slots[setting].max
  require has_bit(before.slots[setting].quiet, Int(value % 64))
  require identical(after.gates(), before.gates()), after.has_set(setting, value, before)
  require after.slots == before.slots, after.is_holding == before.is_holding

  claim after.is_settled() and after.has_kind(setting)

  prove is_safely_quiet(before.layout, setting, before.slots[setting]) and before.has_kind(setting)
  prove after.has_kind(setting)
  prove every at in 0..after.layout.switches.size { after.is_current(at) } by {
    layout.tests_controller(before.layout, at)
    prove before.is_current(at)
  }
}

// Setting a value, and turning its tables, can only leave stale its switches and its followers'.
proof fn unsettles_followers(before: State, after: State, setting: Int, value: u64) {
  require before.is_tracking(), after.is_tracking(), identical(after.layout, before.layout)
  require 0 <= setting < before.slots.size, after.has_set(setting, value, before)
  require after.is_holding == before.is_holding, after.blockers == before.blockers
  require every other, slot in after.slots {
    other == setting or slot.kind == before.slots[other].kind
  }

  spec reaction = before.layout.reactions[setting]

  claim if before.is_settled() { after.is_settled_except(setting) }

  prove every at, switch in after.layout.switches {
    reaction.switches.has(at)
      or reaction.followers.has(switch.condition.controller)
      or after.is_current(at) == before.is_current(at)
  } by {
    layout.tests_controller(before.layout, at)
    controller = switch.condition.controller
    if not reaction.followers.has(controller) { keeps_blocked(before, after, setting, controller) }
  }
}

proof fn keeps_blocked(before: State, after: State, changed: Int, setting: Int) {
  require before.is_tracking(), after.is_tracking(), identical(after.layout, before.layout)
  require 0 <= setting < before.slots.size, after.blockers == before.blockers
  require every other, slot in after.slots {
    other == changed or slot.kind == before.slots[other].kind
  }

  require every ancestor in layout.ancestors_of(before.layout.guide.ancestors, setting) {
    ancestor != changed
  }

  claim after.gates().is_blocked(setting) == before.gates().is_blocked(setting)

  guide = before.layout.guide
  if guide.table(setting) < 0 { return }
  follows_table(before, setting)
  follows_table(after, setting)
  layout.table_depends_on(
    before.layout,
    setting,
    guide.values(before.kinds()),
    guide.values(after.kinds()),
  )
}

// The state has just those settings off that the rule does, whichever way it worked them out.
pub proof fn follows_rule(state: State) {
  require state.is_sound()

  spec effective = state.layout.device.effective(state.values())

  claim state.effective_values() == effective
  claim every setting in 0..state.slots.size {
    state.is_enabled(setting) != state.layout.device.is_off(setting, effective)
  }

  device.effective_fits(state.layout.device, state.values())
  blocks_up_to(state, state.slots.size)
  prove every setting in 0..state.slots.size {
    state.effective_values()[setting] == effective[setting]
      and state.is_enabled(setting) != state.layout.device.is_off(setting, effective)
  } by {
    reads_setting(state, setting)
  }
}

proof fn blocks_up_to(state: State, count: Int) {
  require state.is_sound(), 0 <= count <= state.slots.size

  spec effective = state.layout.device.effective(state.values())

  claim every setting in 0..count {
    state.gates().is_blocked(setting) == state.layout.device.is_off(setting, effective)
      and effective.get(setting) == state.visible(setting)
  }

  if count == 0 { return }
  last = count - 1
  blocks_up_to(state, last)
  device.effective_fits(state.layout.device, state.values())
  layout.has_owner(state.layout, last)
  if state.layout.guide.table(last) >= 0 { blocks_by_table(state, last) }
  if state.layout.wiring.group(last) >= 0 { blocks_by_group(state, last, effective) }
  prove state.gates().is_blocked(last) == state.layout.device.is_off(last, effective)
}

proof fn blocks_by_table(state: State, setting: Int) {
  require state.is_steady(), 0 <= setting < state.slots.size, state.layout.guide.table(setting) >= 0

  claim state.gates().is_blocked(setting)
    == state.layout.device.is_off(setting, state.layout.device.effective(state.values()))

  follows_table(state, setting)
  layout.table_depends_on(
    state.layout,
    setting,
    state.values(),
    state.layout.guide.values(state.kinds()),
  )
}

proof fn blocks_by_group(state: State, setting: Int, effective: [u64]) {
  require state.counts_agree()
  require 0 <= setting < state.slots.size, state.layout.wiring.group(setting) >= 0
  require every at, switch in state.layout.switches {
    controller = switch.condition.controller
    controller >= setting
      or state.is_holding[at] == switch.condition.holds_for(effective.get(controller) else 0)
  }

  claim state.gates().is_blocked(setting) == state.layout.device.is_off(setting, effective)

  group = state.layout.wiring.group(setting)
  layout.has_owner(state.layout, setting)
  layout.group_has_conditions(state.layout, setting)
  tallies(state.layout, state.is_holding, group, state.is_holding.size)

  prove state.gates().is_blocked(setting)
    == any at, switch in state.layout.switches { state.is_holding[at] and switch.groups.has(group) }
}
