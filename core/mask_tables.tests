import ./field { pack }

fn tables_of(device: Device) -> MaskTables {
  var conditions = List.filled(device.settings.size, Set<Condition>())
  for setting in device.settings {
    for condition in setting.off_when { conditions[condition.controller].add(condition) }
  }

  MaskTables.new(device, pack(device.settings.map(setting => setting.max)), conditions)
}

test "a table has a mask for each way that its controllers can be set" {
  var device = Device.new()
  format = device.add("format", max: 3)
  blend = device.add("blend", max: 1, off_when: [format.is_one_of([0, 3])])
  _ = device.add("factor", max: 3, off_when: [blend.equals(0)])
  expect tables_of(device).masks == [0b11_1_00, 0b11_1_00, 0b11_0_00, 0]
}

test "a word takes a second table when one would be too large" {
  var device = Device.new()
  for _ in 0..12 {
    flag = device.add("flag", max: 1)
    _ = device.add("option", max: 1, off_when: [flag.equals(0)])
  }

  made = tables_of(device)
  expect made.tables == [Table { word: 0, start: 0 }, Table { word: 0, start: 1024 }]
}

test "no table covers a setting with too many ancestors, or any below it" {
  var device = Device.new()
  var last = device.add("first", max: 1)
  for _ in 0..12 {
    last = device.add("link", max: 1, off_when: [last.equals(0)])
  }

  expect tables_of(device).ancestors.find_where(above => above is none) == 11
  expect tables_of(device).ancestors[12] is none
}

// tests/limits.tests aims at this limit, and the next.
test "no table covers the settings below a controller with more than 256 kinds" {
  kinds = each(256, 257)
  var device = Device.new()
  shader = device.add("shader", max: 0xffff)
  _ = device.add(
    "option",
    max: 1,
    off_when: List.filled_by(kinds - 1, at => shader.equals(u64(at))),
  )
  expect (tables_of(device).ancestors[1] is none) == (kinds == 257)
}

test "values that no condition tells apart share an entry, however many are named" {
  var device = Device.new()
  shader = device.add("shader", max: each(u64(999), u64(0xffff)))
  _ = device.add("option", max: 1, off_when: [
    shader.is_one_of(List.filled_by(1000, at => u64(at))),
  ])
  expect tables_of(device).masks.size == 2
}

test "a table can have 1,024 entries, but not 1,025" {
  kinds = each([32, 32], [25, 41])
  var device = Device.new(), off_when = List<Condition>()
  for count in kinds {
    selector = device.add("selector", max: 63)
    for value in 1..count { off_when.push(selector.equals(u64(value))) }
  }

  _ = device.add("option", max: 1, off_when: off_when)
  expect tables_of(device).masks.size == if kinds == [32, 32] { 1024 } else { 0 }
}
