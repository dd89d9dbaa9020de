import ./field { pack }

fn without_tables(device: Device) -> Layout {
  Layout.new(device, pack(device.settings.map(setting => setting.max)), has_tables: false)
}

test "settings with the same condition share a switch, and one group for each word" {
  var device = Device.new()
  blend = device.add("blend", max: 1)
  for max in [15, 3, u64.max_value()] { _ = device.add("factor", max, off_when: [blend.equals(0)]) }

  layout = without_tables(device)
  expect layout.switches.size == 1 and layout.switches[0].groups == [0, 1]
  expect layout.groups
    == [Group { word: 0, mask: 0b111_1110 }, Group { word: 1, mask: u64.max_value() }]
}

test "switches follow the order of their controllers, and know how far they reach" {
  var device = Device.new()
  discard = device.add("discard", max: 1)
  blend = device.add("blend", max: 1, off_when: [discard.equals(1)])
  _ = device.add("factor", max: 9, off_when: [blend.equals(0)])
  _ = device.add("stream", max: 3, off_when: [discard.equals(0)])

  switches = without_tables(device).switches
  expect switches.map(switch => switch.condition)
    == [discard.equals(1), discard.equals(0), blend.equals(0)]
  expect switches.map(switch => switch.followers_end) == [3, 0, 0]
}
