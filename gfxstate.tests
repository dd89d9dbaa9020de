import sim
import tasks
import ./core/hashed_words { salt }
import ./support/draws { fresh, known }

// Small and large devices remember transitions in different ways. After two words, the padding adds
// nothing to the hash.
fn small_or_large(take gpu: Device) -> Device {
  var padded = gpu
  for word in 2..each(2, 70) {
    _ = padded.add("padding", u64.max_value(), initial: salt(word))
  }

  padded
}

test "a configuration is new once, and keeps its number and its values" {
  var gpu = Device.new()
  cull = gpu.add("cull", max: 2, initial: 1)
  var interner = Interner.new(gpu)
  expect interner.size() == 0
  expect interner.intern() == fresh(0)
  expect interner.intern() == known(0)
  interner.set(cull, 2)
  expect interner.intern() == fresh(1)
  interner.set(cull, 0)  // Nothing is drawn with this, so it gets no number.
  interner.set(cull, 1)
  expect interner.intern() == known(0)
  expect interner.size() == 2
  expect interner.effective_in(0, cull) == 1 and interner.effective_in(1, cull) == 2
}

test "a disabled setting makes no new configuration until it's enabled" {
  var gpu = Device.new()
  blend = gpu.add("blend", max: 1, initial: 1)
  factor = gpu.add("factor", max: 9, initial: 4, off_when: [blend.equals(0)])
  var interner = Interner.new(gpu)
  expect interner.intern() == fresh(0)
  interner.set(blend, 0)
  expect interner.intern() == fresh(1)
  interner.set(factor, 7)
  expect interner.intern() == known(1)
  expect interner.get(factor) == 7 and interner.effective(factor) == 0
  interner.set(blend, 1)
  expect interner.intern() == fresh(2) and interner.effective(factor) == 7
  interner.set(factor, 4)
  expect interner.intern() == known(0)
}

test "a setting comes back when the one that switched it off is itself disabled" {
  var gpu = Device.new()
  is_float = gpu.add("float target", max: 1)
  logic_op = gpu.add("logic op", max: 1, initial: 1, off_when: [is_float.equals(1)])
  blend = gpu.add("blend", max: 1, initial: 1, off_when: [logic_op.equals(1)])
  var interner = Interner.new(gpu)
  expect not interner.is_enabled(blend)
  interner.set(is_float, 1)
  expect not interner.is_enabled(logic_op) and interner.effective(blend) == 1
}

test "a value that's out of range is refused and changes nothing, even in a disabled setting" {
  var gpu = Device.new()
  blend = gpu.add("blend", max: 1, initial: each(0, 1))
  factor = gpu.add("factor", max: 9, initial: 4, off_when: [blend.equals(0)])
  var interner = Interner.new(gpu)
  expect interner.intern() == fresh(0)
  expect interner.set(factor, 10) fails OutOfRange { name: "factor", value: 10, max: 9 }
  expect interner.get(factor) == 4 and interner.intern() == known(0)
}

expect "{OutOfRange { name: "cull", value: 3, max: 2 }}"
  == "cull goes from 0 to 2, so it can't be 3"

test "a device with no settings has one configuration" {
  var interner = Interner.new(Device.new())
  expect interner.intern() == fresh(0)
  expect interner.intern() == known(0)
}

test "configurations whose hashes collide get different numbers" {
  var gpu = Device.new()
  first = gpu.add("first", max: u64.max_value())
  second = gpu.add("second", max: u64.max_value())
  var interner = Interner.new(small_or_large(gpu), transition_slots: each(0, 1, 2, 64))
  numbers: List<u32> = [0, 1, 0, 2, 0, 1, 0, 2, 1, 2, 3, 0, 3, 0, 1]
  for at, number in numbers {
    // Undoing the salts makes the two words' terms cancel out.
    interner.set(first, salt(0) ^ u64(number))
    interner.set(second, salt(1) ^ u64(number))
    expect interner.hash() == 0
    expect interner.intern() == Interned { number, is_new: not numbers[..at].has(number) }
  }
}

test "a repeated transition is remembered, in whichever order its settings change" {
  var gpu = Device.new()
  vertex = gpu.add("vertex shader", max: u64.max_value())
  fragment = gpu.add("fragment shader", max: u64.max_value())
  var interner = Interner.new(small_or_large(gpu))
  expect interner.intern() == fresh(0)
  for draw in 1..=10 {
    order = if draw <= 5 { [vertex, fragment] } else { [fragment, vertex] }
    for shader in order { interner.set(shader, u64(draw % 2)) }
    expect interner.intern().number == draw % 2
  }

  expect interner.hits == Hits { by_transition: 8, by_probe: 1 }
}

test "a remembered transition isn't followed if something else has changed too" {
  var gpu = Device.new(), shaders = List<Setting>()
  for _ in 0..3 { shaders.push(gpu.add("shader", max: u64.max_value())) }
  var interner = Interner.new(small_or_large(gpu), transition_slots: each(1, 2))
  for changed in 1..=3 {
    for shader in shaders { interner.set(shader, 0) }
    expect interner.intern().number == 0
    for shader in shaders[..changed] { interner.set(shader, 1) }
    expect interner.intern() == fresh(changed)
  }
}

test "no lookup is needed after setting a disabled setting, or a value that's already there" {
  var gpu = Device.new()
  blend = gpu.add("blend", max: 1)
  factor = gpu.add("factor", max: 9, off_when: [blend.equals(0)])
  var interner = Interner.new(small_or_large(gpu))
  expect interner.intern() == fresh(0)
  interner.set(blend, 0)
  interner.set(factor, 5)
  expect interner.intern() == known(0)
  expect interner.hits == Hits { unchanged: 1 }
}

test "on a device of up to 64 words, a value that's changed back counts as unchanged" {
  var gpu = Device.new(), shaders = List<Setting>()
  for _ in 0..each(1, 64) { shaders.push(gpu.add("shader", max: u64.max_value())) }
  var interner = Interner.new(gpu)
  expect interner.intern() == fresh(0)
  interner.set(shaders[0], 1)
  interner.set(shaders[0], 0)
  expect interner.intern() == known(0) and interner.hits == Hits { unchanged: 1 }
}

test "each interner has its own numbers, and the settings that its device had then" {
  var gpu = Device.new()
  cull = gpu.add("cull", max: 2)
  var early = Interner.new(gpu)
  hash = early.hash()
  _ = gpu.add("blend", max: 1, initial: 1)
  var late = Interner.new(gpu)
  expect early.hash() == hash and late.hash() != hash

  late.set(cull, 2)
  expect early.intern() == fresh(0) and late.intern() == fresh(0)
  expect early.effective_in(0, cull) == 0 and late.effective_in(0, cull) == 2
}

type Misuse = set | get | is_enabled | effective | effective_in | unknown_number | condition

// An answer here would be made up, or would come from another setting's bits.
test "a setting or a number that an interner doesn't have panics" {
  sim.allow_panics(1)
  misuse = each(Misuse.all)
  var gpu = Device.new()
  cull = gpu.add("cull", max: 2)
  var larger = copy gpu
  stranger = larger.add("blend", max: 1)
  expect tasks.isolated(() => {
    var interner = Interner.new(gpu), same = copy gpu
    _ = interner.intern()
    match misuse {
      :set => interner.set(stranger, 0)
      :get => _ = interner.get(stranger)
      :is_enabled => _ = interner.is_enabled(stranger)
      :effective => _ = interner.effective(stranger)
      :effective_in => _ = interner.effective_in(0, stranger)
      :unknown_number => _ = interner.effective_in(1, cull)
      :condition => _ = same.add("factor", max: 1, off_when: [stranger.equals(0)])
    }
  }) fails tasks.StopReport { .. }
}
