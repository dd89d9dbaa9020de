// Why restoring a row's controllers, and then merging in its words, gives its configuration.

part of state

pub spec fn State.unpack(self, row: [u64]) -> [u64] { field.unpack(@layout.fields, row) }

pub spec fn State.can_be_in(self, row: [u64]) -> Bool {
  row.size == @effective.words.size
    and row_check.is_configuration(@layout.device, @layout.fields, row)
}

// The settings that are off in the row have the stored values that they had before.
pub spec fn State.keeps_disabled(self, before: State, row: [u64]) -> Bool {
  @slots.size == before.slots.size and every setting in 0..@slots.size {
    if @layout.device.is_off(setting, @unpack(row)) {
      @stored_value(setting) == before.stored_value(setting)
    }
  }
}

// The setting has the row's value, unless it's off there.
spec fn State.has_value_of(self, row: [u64], setting: Int) -> Bool {
  0 <= setting < @slots.size
    and (@layout.device.is_off(setting, @unpack(row))
      or @stored_value(setting) == @unpack(row)[setting])
}

// The setting's switches are as they should be for the row's value.
spec fn State.has_switches_of(self, row: [u64], setting: Int) -> Bool {
  every at, switch in @layout.switches {
    switch.condition.controller != setting
      or @is_holding.get(at) == switch.condition.holds_for(@unpack(row).get(setting) else 0)
  }
}

spec fn State.has_controllers_of(self, row: [u64], count: Int) -> Bool {
  every at, setting in @layout.controllers {
    at >= count or (@has_value_of(row, setting) and @has_switches_of(row, setting))
  }
}

// The first few controllers have had their turn, and no value or change has been lost.
spec fn State.has_restored(self, start: State, row: [u64], count: Int) -> Bool {
  identical(@layout, start.layout)
    and @tracks_changes_from(start)
    and @keeps_disabled(start, row)
    and @has_controllers_of(row, count)
}

// Only the stored bits of the first few words have changed, and the enabled ones are the row's.
spec fn State.has_merged(self, before: State, row: [u64], count: Int) -> Bool {
  identical(self, State { ..before, effective: @effective, changes: @changes })
    and @effective.cells.size == before.effective.cells.size
    and row.size == before.effective.cells.size
    and every at, cell in before.effective.cells {
      @effective.cells[at].enabled == cell.enabled
        and @effective.cells[at].stored
          == if at < count { (cell.stored & ~cell.enabled) | row[at] } else { cell.stored }
    }
}

// A setting is on or off as it is in the row, once the controllers before it have been restored.
proof fn is_gated_as_row(state: State, row: [u64], count: Int, setting: Int) {
  require state.is_steady(), state.can_be_in(row), state.has_controllers_of(row, count)
  require 0 <= setting < state.slots.size
  require every at, controller in state.layout.controllers { at < count or controller >= setting }

  spec is_off = state.layout.device.is_off(setting, state.unpack(row))

  claim state.gates().is_blocked(setting) == is_off
  claim state.effective_value(setting) == if is_off { 0 } else { state.stored_value(setting) }

  layout.lists_controllers(state.layout)
  device.follows_controllers(
    state.layout.device,
    state.layout.controllers,
    state.values(),
    state.unpack(row),
    setting,
  )
  layout.has_owner(state.layout, setting)
  if state.layout.guide.table(setting) >= 0 { blocks_by_table(state, setting) }
  if state.layout.wiring.group(setting) >= 0 {
    prove every at, switch in state.layout.switches {
      controller = switch.condition.controller
      controller >= setting or state.has_switches_of(row, controller)
    } by {
      layout.tests_controller(state.layout, at)
      prove state.layout.controllers.has(switch.condition.controller)
    }

    blocks_by_group(state, setting, state.unpack(row))
  }

  reads_setting(state, setting)
}

// The next controller is given the row's value, if it's on there.
proof fn restores_controller(start: State, before: State, after: State, row: [u64], at: Int) {
  require identical(before.layout, start.layout), identical(after.layout, start.layout)
  require 0 <= at < start.layout.controllers.size
  require before.keeps_disabled(start, row), before.has_controllers_of(row, at)

  spec setting = start.layout.controllers[at]
  spec is_off = start.layout.device.is_off(setting, start.unpack(row))
  spec value = if is_off { before.stored_value(setting) } else { start.unpack(row)[setting] }

  require after.has_set(setting, value, before)
  require after.is_holding == before.is_holding

  claim after.keeps_disabled(start, row) and after.has_controllers_of(row, at)
  claim after.has_value_of(row, setting)
}

// Then its switches are tested.
proof fn restores_switches(start: State, before: State, after: State, row: [u64], at: Int) {
  require identical(before.layout, start.layout), identical(after.layout, start.layout)
  require 0 <= at < start.layout.controllers.size

  spec setting = start.layout.controllers[at]

  require before.is_steady(), before.keeps_disabled(start, row), before.has_controllers_of(row, at)
  require before.has_value_of(row, setting)
  require after.is_tracking(), after.stores_same_as(before), after.slots == before.slots
  require after.has_tested(setting, start.unpack(row)[setting], before)

  claim after.is_steady() and after.keeps_disabled(start, row)
  claim after.has_controllers_of(row, at + 1)

  prove after.effective.stored() == before.effective.stored()
  prove every other in 0..after.slots.size {
    after.stored_value(other) == before.stored_value(other)
  }
}

// The next controller already has the row's value, and has been tested with it.
proof fn skips_controller(state: State, row: [u64], at: Int) {
  require state.is_steady(), state.can_be_in(row), state.has_controllers_of(row, at)
  require 0 <= at < state.layout.controllers.size

  spec setting = state.layout.controllers[at]
  spec value = state.unpack(row)[setting]

  require state.effective_value(setting) == value
  require state.layout.switches.is_empty()
    or (state.tested.get(setting) is some(last) and last.value == value)

  claim state.has_controllers_of(row, at + 1)

  is_gated_as_row(state, row, at, setting)
  if not state.layout.switches.is_empty() { is_tested_already(state, setting) }
}

// Every controller has had its turn, so no switch is left stale.
proof fn ends_settled(state: State, row: [u64]) {
  require state.is_steady(), state.can_be_in(row)
  require state.has_controllers_of(row, state.layout.controllers.size)

  claim state.is_settled()

  prove every at, switch in state.layout.switches { state.is_current(at) } by {
    controller = switch.condition.controller
    prove state.layout.controllers.has(controller)
    is_gated_as_row(state, row, state.layout.controllers.size, controller)
  }
}

proof fn merges_setting(before: State, after: State, row: [u64], setting: Int) {
  require before.is_sound(), before.can_be_in(row), after.has_merged(before, row, row.size)
  require before.has_controllers_of(row, before.layout.controllers.size)
  require 0 <= setting < before.slots.size

  spec is_off = before.layout.device.is_off(setting, before.unpack(row))

  claim after.stored_value(setting)
    == if is_off { before.stored_value(setting) } else { before.unpack(row)[setting] }
  claim before.layout.reactions[setting].is_inert()
    or after.stored_value(setting) == before.stored_value(setting)

  prove before.layout.reactions[setting].is_inert() or before.has_value_of(row, setting)
  is_gated_as_row(before, row, before.layout.controllers.size, setting)
  place = before.slots[setting].field
  cell = before.effective.cells[place.word]
  prove before.gates().agree()
  field.merges_field(place, cell.stored, cell.enabled, row[place.word], not is_off)
}

// No table or switch can tell that settings other than the controllers have changed.
proof fn stays_sound(before: State, after: State) {
  require before.is_sound(), after.is_packed()
  require identical(after, State { ..before, effective: after.effective, changes: after.changes })
  require after.effective.enabled() == before.effective.enabled()
  require every setting, slot in after.slots { after.stored_value(setting) <= slot.max }
  require every setting, reaction in after.layout.reactions {
    reaction.is_inert() or after.stored_value(setting) == before.stored_value(setting)
  }

  claim after.is_sound()

  prove every at in 0..after.layout.switches.size { after.is_current(at) } by {
    layout.tests_controller(before.layout, at)
  }
}

proof fn merges_row(before: State, after: State, row: [u64]) {
  require before.is_sound(), before.can_be_in(row), after.has_merged(before, row, row.size)
  require before.has_controllers_of(row, before.layout.controllers.size)

  spec target = before.unpack(row)

  claim after.is_sound() and after.effective_values() == target
  claim after.keeps_disabled(before, row)

  prove every setting in 0..before.slots.size {
    is_off = before.layout.device.is_off(setting, target)
    after.stored_value(setting)
      == if is_off { before.stored_value(setting) } else { target[setting] }
  } by {
    merges_setting(before, after, row, setting)
  }

  prove every setting, reaction in after.layout.reactions {
    reaction.is_inert() or after.stored_value(setting) == before.stored_value(setting)
  } by {
    merges_setting(before, after, row, setting)
  }

  prove after.is_packed()
  stays_sound(before, after)
  follows_rule(after)
  device.only_one_fits(before.layout.device, after.values(), target)
}
