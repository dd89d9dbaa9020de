test "a disabled setting counts as 0, and its last value returns when it's enabled" {
  var device = Device.new()
  blend = device.add("blend", max: 1)
  factor = device.add("factor", max: 9, initial: 4, off_when: [blend.equals(0)]).index
  var state = State.new(device)
  hash = state.effective.hash()
  expect not state.is_enabled(factor) and state.stored_value(factor) == 4

  expect state.set_and_settle(factor, 7)
  expect state.effective_value(factor) == 0 and state.effective.hash() == hash

  expect state.set_and_settle(blend.index, 1)
  expect state.is_enabled(factor) and state.effective_value(factor) == 7
}

test "a change runs down a chain of a thousand settings" {
  var device = Device.new()
  var last = device.add("first", max: 1, initial: 1)
  for _ in 0..1000 {
    last = device.add("link", max: 1, initial: 1, off_when: [last.equals(0)])
  }

  var state = State.new(device)
  all_on = state.effective.words
  expect state.set_and_settle(0, 0) and state.effective.words.all(word => word == 0)
  expect state.set_and_settle(0, 1)
    and state.effective.words == all_on
    and state.is_enabled(last.index)
}

test "a setting stays off until its last condition lets go" {
  var device = Device.new()
  left = device.add("left", max: 1)
  right = device.add("right", max: 1)
  both = device.add("both", max: 1, off_when: [left.equals(0), right.equals(0), left.equals(0)])
  var state = State.new(device)
  expect state.set_and_settle(left.index, 1) and not state.is_enabled(both.index)
  expect state.set_and_settle(right.index, 1) and state.is_enabled(both.index)
}

test "a value that fits a field's bits is still refused if it's over the limit" {
  var device = Device.new()
  cull = device.add("cull", max: 2, initial: 1).index
  var state = State.new(device)
  expect not state.set_and_settle(cull, 3) and state.stored_value(cull) == 1
}

// A value's kind is looked up in one way below a maximum of 64, and in another from there on.
test "named values are told from the rest, on either side of a maximum of 64" {
  var device = Device.new()
  (max, count) = each((63, 63), (64, 64), (65, 65), (0xffff, 63), (0xffff, 64), (0xffff, 500))
  shader = device.add("shader", u64(max))
  named = List.filled_by(count, value => u64(value))
  option = device.add("option", max: 1, off_when: [shader.is_one_of(named)]).index
  var state = State.new(device)
  for value in [0, count, count - 1, min(count + 63, max), 1, max] {
    expect state.set_and_settle(shader.index, u64(value))
      and state.is_enabled(option) == (value >= count)
  }
}

// tests/limits.tests aims at this limit.
test "a device is small up to 64 words" {
  words = each(64, 65)
  var device = Device.new()
  for _ in 0..words { _ = device.add("wide", max: u64.max_value()) }

  expect State.new(device).is_small() == (words == 64)
}
