// Compiles a device into the flat lists that are read each time that a setting changes.

import ./device { Condition, Device }
import ./field { Field }
import ./mask_tables { Control, MaskTables, Table }

// A range of Layout.switches.
pub data Span { start: Size, end: Size }

pub fn Span.is_empty(self) -> Bool { @start >= @end }

// What has to follow a change to one setting: lookups in the tables that it controls, and then
// tests of the switches that it may have affected.
pub data Reaction { control: Control?, switches: Span }

// The settings in one word that have the same conditions, and so go on and off together.
pub data Group { word: Size, mask: u64 }

// One distinct condition, and the groups that are off while it holds. All the switches that test a
// setting in those groups come before followers_end.
pub data Switch { condition: Condition, field: Field, groups: List<Size>, followers_end: Size }

// Tables cover most settings of a small device, and switches cover the rest. No table depends on a
// switch. The switches are in the order of their controllers, so one can only affect those after
// it.
pub type Layout {
  pub readonly reactions: List<Reaction>,
  pub readonly tables: List<Table>,
  pub readonly masks: List<u64>,
  pub readonly switches: List<Switch>,
  pub readonly groups: List<Group>,

  // What it was made from.
  pub readonly device: ProofOnly<Device>,
  pub readonly fields: ProofOnly<List<Field>>,
}
  claim @device.is_packed_in(@fields)

// Without tables, every condition becomes a switch.
pub fn Layout.new(device: Device, fields: [Field], has_tables: Bool) -> Layout {
  proved require device.is_packed_in(fields)

  claim identical(result.device, device) and result.fields == fields
  claim has_tables or result.has_no_controls()

  var tabled = if has_tables {
    MaskTables.new(device, fields, conditions_by_controller(device, _ => true))
  } else {
    MaskTables.empty(device, fields)
  }

  var layout = Layout {
    reactions: [],
    tables: take tabled.tables,
    masks: take tabled.masks,
    switches: [],
    groups: [],
    device: proof_only(device),
    fields: proof_only(fields),
  }

  ancestors = take tabled.ancestors
  var switch_of = Map<Condition, Size>()
  for index, conditions in conditions_by_controller(device, at => not has_table(ancestors, at)) {
    start = layout.switches.size
    for condition in conditions {
      switch_of[condition] = layout.switches.size
      layout.switches.push(Switch { condition, field: fields[index], groups: [], followers_end: 0 })
    }

    switches = Span { start, end: layout.switches.size }
    layout.reactions.push(Reaction { control: tabled.controls.swap_remove(index), switches })

    // A table can change this setting's effective value when one of its ancestors is set.
    if not switches.is_empty() and ancestors.get(index) is some(some(above)) {
      for ancestor in above {
        edit span = layout.reactions[ancestor].switches
        span = Span { start: if span.is_empty() { start } else { span.start }, end: switches.end }
      }
    }
  }

  layout.add_groups(device, fields, ancestors, switch_of)
  layout
}

fn has_table(ancestors: [List<Size>?], setting: Size) -> Bool {
  setting < ancestors.size and ancestors[setting] is not none
}

fn conditions_by_controller(device: Device, is_included: fn(Size) -> Bool) -> List<Set<Condition>> {
  claim result.size == device.settings.size
  claim every index, setting in device.settings {
    every condition in setting.off_when {
      not is_included(index) or result[condition.controller].has(condition)
    }
  }

  var conditions = List.filled(device.settings.size, Set<Condition>())
  for index, setting in device.settings {
    if not is_included(index) { continue }
    for condition in setting.off_when { conditions[condition.controller].add(condition) }
  }

  conditions
}

// Puts each setting that has conditions and no table in a group, and connects that to its switches.
fn Layout.add_groups(
  edit self,
  device: Device,
  fields: [Field],
  ancestors: [List<Size>?],
  switch_of: Map<Condition, Size>,
) {
  var group_of = Map<(Size, List<Size>), Size>()
  for index, setting in device.settings {
    if setting.off_when.is_empty() or has_table(ancestors, index) { continue }
    field = fields[index]
    followers = @reactions[index].switches
    switches = setting.off_when.map(
      condition => switch_of.get(condition) else panic("every condition has a switch")
    )
    group = group_of.get_or_insert((field.word, switches.sorted()), @groups.size)
    if group == @groups.size {
      @groups.push(Group { word: field.word, mask: 0 })
      for at in switches { @switches[at].groups.push(group) }
    }

    @groups[group].mask |= field.mask()
    if not followers.is_empty() {
      for at in switches { @switches[at].followers_end = followers.end }
    }
  }
}

pub spec fn Layout.has_no_controls(self) -> Bool {
  every reaction in @reactions { reaction.control is none }
}
