import ./device { Setting }
import ./state { State }

type Value = u64 where it <= 2
data Rule { controller: u8, values: List<Value>, is_negated: Bool }

fn conditions(rules: [Rule], earlier: Int) -> List<Condition> {
  rules.map(rule => {
    controller = Setting { index: rule.controller % earlier }
    values = rule.values.map(value => u64(value))
    if rule.is_negated { controller.is_none_of(values) } else { controller.is_one_of(values) }
  })
}

// Four settings of two bits each, so that every row of nine bits can be tried.
test "it accepts just the rows that setting values can lead to" (rules: [List<Rule>; 3]) {
  var device = Device.new()
  _ = device.add("first", max: 2)
  for at, own in rules {
    _ = device.add("later", max: 2, off_when: conditions(own, at + 1))
  }

  var state = State.new(device), reached = Set<u64>()
  for choice in 0..81 {
    for setting in 0..4 {
      expect state.set_and_settle(setting, u64(choice / 3.pow(setting) % 3))
    }

    reached.add(state.effective.words[0])
  }

  check = RowCheck.new(device)
  good = reached.keys()
  for word in 0..512 {
    expect check.accepts([u64(word)]) == reached.has(u64(word))
    expect check.accepts([u64(word)], [good[word % good.size]]) == reached.has(u64(word))
  }
}

test "it looks at every word, and follows a condition from one to another" {
  var device = Device.new()
  blend = device.add("blend", max: 1)
  _ = device.add("color", max: u64.max_value(), off_when: [blend.equals(0)])
  _ = device.add("unused", max: 0)
  check = RowCheck.new(device)
  expect check.accepts([0, 0, 0]) and check.accepts([1, u64.max_value(), 0])
  expect not check.accepts([0, 1 << 63, 0])
  expect not check.accepts([1 << 63, 0, 0])
  expect not check.accepts([0, 0, 1]) and not check.accepts([0, 0, 2])
}

// Each pair of settings fills a word, so rows often agree in some words and not in others.
test "a good row makes no difference to which others are accepted" (rules: [List<Rule>; 5]) {
  var device = Device.new()
  _ = device.add("first", max: 0xffff_ffff)
  for at, own in rules {
    _ = device.add("later", max: 0xffff_ffff, off_when: conditions(own, at + 1))
  }

  var state = State.new(device), rows = List<List<u64>>(), reached = Set<List<u64>>()
  for choice in 0..64 {
    values = List.filled_by(6, setting => u64((choice >> setting) & 1))
    for setting, value in values { expect state.set_and_settle(setting, value) }
    reached.add(state.effective.words)
    rows.push(List.filled_by(3, word => values[word * 2] | (values[word * 2 + 1] << 32)))
  }

  check = RowCheck.new(device)
  for good in reached {
    for row in rows { expect check.accepts(row, good[..]) == reached.has(row) }
  }
}

expect RowCheck.new(Device.new()).accepts([])
