// A small device and a large one reach the table in different ways, and a large one in three,
// depending on how many of its words have changed.
test "a full interner refuses only new configurations, and carries on with the others" {
  var device = Device.new(), shaders = List<Setting>()
  for _ in 0..each(3, 65) { shaders.push(device.add("shader", max: u64.max_value())) }

  changed = shaders[..each(1, 2, 3)]
  var interner = Interner.new(device, transition_slots: each(0, 64))
  interner.configurations = FlatTable.new(shaders.size, max_size: 2)
  values: List<u64> = [0, 1, 2, 2, 1, 2, 0, 3, 0, 1, 2, 1]
  for at, value in values {
    for shader in changed { interner.set(shader, value) }
    if value < 2 {
      expect interner.intern() == Interned { number: u32(value), is_new: at < 2 }
    } else {
      before = (interner.hash(), interner.hits)
      expect interner.intern() fails Full {}

      // Asking again mustn't return the last number, as if nothing had changed.
      expect interner.intern() fails Full {}
      expect (interner.hash(), interner.hits) == before and interner.get(shaders[0]) == value
    }
  }

  expect interner.size() == 2 and interner.effective_in(1, shaders[0]) == 1
}

expect Interner.new(Device.new()).configurations.max_size == (1 << 32) - 1
expect "{Full {}}" == "all 4294967295 configuration numbers are in use"
