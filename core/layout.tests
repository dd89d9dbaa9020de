import ./field { pack }

fn without_tables(device: Device) -> Layout {
  Layout.new(device, pack(device.settings.map(setting => setting.max)), has_tables: false)
}

test "settings with the same condition share a switch, and one group for each word" {
  var device = Device.new()
  blend = device.add("blend", max: 1)
  for max in [15, 3, u64.max_value()] { _ = device.add("factor", max, off_when: [blend.equals(0)]) }

  layout = without_tables(device)
  expect layout.switches.size == 1 and layout.switches[0].groups == [0, 1]
  expect layout.groups == [
    Group { word: 0, mask: 0b111_1110, followers: [] },
    Group { word: 1, mask: u64.max_value(), followers: [] },
  ]
}

test "switches follow the order of their controllers, and groups know which settings have them" {
  var device = Device.new()
  discard = device.add("discard", max: 1)
  blend = device.add("blend", max: 1, off_when: [discard.equals(1)])
  _ = device.add("factor", max: 9, off_when: [blend.equals(0)])
  _ = device.add("stream", max: 3, off_when: [discard.equals(0)])

  layout = without_tables(device)
  expect layout.switches.map(switch => switch.condition)
    == [discard.equals(1), discard.equals(0), blend.equals(0)]
  expect layout.groups.map(group => group.followers) == [[blend.index], [], []]
}

test "a setting is followed by just those that its tables reach and that have switches" {
  var device = Device.new()
  many = List.filled_by(256, value => u64(value))
  discard = device.add("discard", max: 1)
  unrelated = device.add("unrelated", max: 0xffff)
  _ = device.add("option", max: 1, off_when: many.map(value => unrelated.equals(value)))
  _ = device.add("cull", max: 2, off_when: [discard.equals(1)])
  shader = device.add("shader", max: 0xffff, off_when: [discard.equals(1)])
  _ = device.add("option", max: 1, off_when: many.map(value => shader.equals(value)))

  reaction = Layout.new(device, pack(device.maxes()), has_tables: true).reactions[discard.index]
  expect reaction.switches.is_empty() and reaction.followers == [shader.index]
}

test "the controllers are the settings that conditions name, with tables or without" {
  var device = Device.new()
  discard = device.add("discard", max: 1)
  _ = device.add("cull", max: 2)
  blend = device.add("blend", max: 1, off_when: [discard.equals(1)])
  _ = device.add("factor", max: 9, off_when: [blend.equals(0)])

  layout = Layout.new(device, pack(device.maxes()), has_tables: each(true, false))
  expect layout.controllers == [discard.index, blend.index]
}
