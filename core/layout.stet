// Compiles a device into the flat lists that are read each time that a setting changes.

import ./device { Condition, Device }
import ./field { Field }

// A range of Layout.switches.
pub data Span { start: Size, end: Size }

// One setting's place and limit, and the switches that test its value.
pub data Placement { field: Field, max: u64, switches: Span }

// The settings in one word that have the same conditions, and so go on and off together.
pub data Group { word: Size, mask: u64 }

// One distinct condition, and the groups that are off while it holds. All the switches that test a
// setting in those groups come before followers_end.
pub data Switch { condition: Condition, field: Field, groups: List<Size>, followers_end: Size }

// The switches are in the order of their controllers, so one can only affect those after it.
pub type Layout {
  pub readonly word_count: Size,
  pub readonly placements: List<Placement>,
  pub readonly switches: List<Switch>,
  pub readonly groups: List<Group>,
}

pub fn Layout.new(device: Device) -> Layout {
  fields = field.pack(device.settings.map(setting => setting.max))
  var layout = Layout {
    word_count: field.word_count(fields),
    placements: [],
    switches: [],
    groups: [],
  }

  var switch_of = Map<Condition, Size>()
  for index, conditions in conditions_by_controller(device) {
    start = layout.switches.size
    for condition in conditions {
      switch_of[condition] = layout.switches.size
      layout.switches.push(Switch { condition, field: fields[index], groups: [], followers_end: 0 })
    }

    switches = Span { start, end: layout.switches.size }
    layout.placements.push(Placement {
      field: fields[index],
      max: device.settings[index].max,
      switches,
    })
  }

  layout.add_groups(device, switch_of)
  layout
}

fn conditions_by_controller(device: Device) -> List<Set<Condition>> {
  var conditions = List.filled(device.settings.size, Set<Condition>())
  for setting in device.settings {
    for condition in setting.off_when { conditions[condition.controller].add(condition) }
  }

  conditions
}

// Puts each setting that has conditions in a group, and connects that to its switches.
fn Layout.add_groups(edit self, device: Device, switch_of: Map<Condition, Size>) {
  var group_of = Map<(Size, List<Size>), Size>()
  for index, setting in device.settings {
    if setting.off_when.is_empty() { continue }
    placement = @placements[index]
    switches = setting.off_when.map(
      condition => switch_of.get(condition) else panic("every condition has a switch")
    )
    group = group_of.get_or_insert((placement.field.word, switches.sorted()), @groups.size)
    if group == @groups.size {
      @groups.push(Group { word: placement.field.word, mask: 0 })
      for at in switches { @switches[at].groups.push(group) }
    }

    @groups[group].mask |= placement.field.mask
    if placement.switches.start < placement.switches.end {
      for at in switches { @switches[at].followers_end = placement.switches.end }
    }
  }
}
