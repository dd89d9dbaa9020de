// Saving and loading, from a driver's side.

import gfxstate { Condition, Device, Hits, Interned, Interner, NoSuchNumber, Setting }
import /support/draws { fresh, known }
import ./blending { Blending, outcome }

test "a piece can begin at any number up to the table's size" {
  state = Blending.new().after_three_draws()
  for from in 0..=3 { expect state.save(from).size <= (3 - from) * 8 + 64 }
  expect state.save() == state.save(0)

  from = each(-1, 4, 1 << 32, Int.max_value())
  expect state.save(from) fails NoSuchNumber { number: from, size: 3 }
}

expect "{NoSuchNumber { number: 5, size: 4 }}"
  == "can't save from number 5 of a table whose size is 4"

test "a piece doesn't depend on current or initial values, hits or earlier configurations" {
  gpu = Blending.new(initial_factor: 6)
  var state = Interner.new(gpu.device, transition_slots: 0)
  for shader in [1, 2, 1] {
    state.set(gpu.shader, u64(shader))
    _ = state.intern()
  }

  state.set(gpu.shader, 0)
  state.set(gpu.blend, 1)
  expect state.intern() == fresh(2)
  state.set(gpu.shader, 9)
  expect state.save(2) == Blending.new().after_three_draws().save(2)
}

// Sets blend to 1, factor to 6 and shader to 7, and draws.
fn Blending.draw_fourth(self, edit state: Interner) -> Interned {
  state.set(@blend, 1)
  state.set(@factor, 6)
  state.set(@shader, 7)
  state.intern()
}

// The first three configurations, and the fourth.
fn Blending.two_pieces(self) -> (List<u8>, List<u8>) {
  var state = @after_three_draws()
  first = state.save()
  expect @draw_fourth(edit state) == fresh(3)
  (first, state.save(3))
}

test "a loaded interner starts afresh, but knows its configurations and can add to them" {
  gpu = Blending.new()
  a = gpu.after_three_draws().save()
  loaded = Interner.load(gpu.device, a)
  expect outcome(loaded) == (3, a.size, :complete)

  var state = take loaded.interner
  expect state.hits == Hits {} and state.get(gpu.blend) == 0 and state.get(gpu.factor) == 1
  expect state.effective_in(0, gpu.factor) == 0 and state.effective_in(2, gpu.factor) == 6
  expect state.intern() == known(0)
  state.set(gpu.factor, 6)
  expect state.intern() == known(0)
  state.set(gpu.blend, 1)
  expect state.intern() == known(2)
  state.set(gpu.shader, 7)
  expect state.intern() == fresh(3)

  bytes = a + state.save(3) + state.save(4)
  expect state.save(5) fails NoSuchNumber { number: 5, size: 4 }
  again = Interner.load(gpu.device, bytes)
  expect outcome(again) == (4, bytes.size, :complete)
  expect gpu.effective_in(again.interner, 3) == [1, 6, 7]
  expect again.interner.save() == state.save()
}

expect outcome(Interner.load(Blending.new().device, [])) == (0, 0, :complete)

test "a piece that's cut or changed is dropped with all that follows, and can be saved again" {
  gpu = Blending.new()
  (a, b) = gpu.two_pieces()
  var spoiled = List.filled_by(b.size - 1, at => copy b[..at + 1])
  for at in 0..b.size { spoiled.push(with_changed_byte(b, at)) }

  for bad in spoiled {
    var loaded = Interner.load(gpu.device, a + bad)
    expect outcome(loaded) == (3, a.size, :damaged)
    expect gpu.draw_fourth(edit loaded.interner) == fresh(3) and loaded.interner.save(3) == b
  }

  for at in 0..a.size {
    expect outcome(Interner.load(gpu.device, with_changed_byte(a, at) + b)) == (0, 0, :damaged)
  }
}

fn with_changed_byte(bytes: [u8], at: Int) -> List<u8> {
  var changed = copy bytes
  changed[at] ^= u8(1) << (at % 8)
  changed
}

test "a piece that skips or repeats numbers is out of sequence, even an empty one" {
  gpu = Blending.new()
  (a, b) = gpu.two_pieces()
  expect outcome(Interner.load(gpu.device, b)) == (0, 0, :out_of_sequence)
  expect outcome(Interner.load(gpu.device, a + a + b)) == (3, a.size, :out_of_sequence)
  expect outcome(Interner.load(gpu.device, a + b + b)) == (4, a.size + b.size, :out_of_sequence)

  empty = gpu.after_three_draws().save(3)
  expect outcome(Interner.load(gpu.device, a + b + empty)) == (4, a.size + b.size, :out_of_sequence)
}

type Difference = max | name | condition | small_setting | wide_setting

fn differing_in(difference: Difference) -> Device {
  var device = Device.new()
  blend = device.add("blend", max: 1)
  off_when = [blend.equals(if difference == :condition { 1 } else { 0 })]
  _ = device.add("factor", if difference == :max { 19 } else { 18 }, initial: 1, off_when)
  _ = device.add(if difference == :name { "program" } else { "shader" }, max: 65_535)
  if difference == :small_setting { _ = device.add("cull", max: 2) }
  if difference == :wide_setting { _ = device.add("color", max: u64.max_value()) }
  device
}

test "another device's piece is refused, after looking for damage and before the sequence" {
  other = differing_in(each(Difference.all))
  (a, b) = Blending.new().two_pieces()
  expect outcome(Interner.load(other, a)) == (0, 0, :another_device)
  expect outcome(Interner.load(other, b)) == (0, 0, :another_device)
  expect outcome(Interner.load(other, a[..a.size - 1])) == (0, 0, :damaged)
  expect outcome(Interner.load(other, with_changed_byte(a, 50))) == (0, 0, :damaged)

  empty = Interner.new(other).save()
  expect outcome(Interner.load(other, empty + a)) == (0, empty.size, :another_device)
  expect outcome(Interner.load(Blending.new().device, a + empty)) == (3, a.size, :another_device)
}

fn with_factor_off_when(condition: fn(Setting) -> Condition) -> Device {
  var device = Device.new()
  blend = device.add("blend", max: 1)
  _ = device.add("factor", max: 18, initial: 1, off_when: [condition(blend)])
  _ = device.add("shader", max: 65_535)
  device
}

test "a condition is saved as it's written" {
  piece = Blending.new().after_drawing([7, 9]).save()
  expect piece.size == 73

  same = with_factor_off_when(blend => blend.is_one_of([0]))
  repeated = with_factor_off_when(blend => blend.is_one_of([0, 0]))
  negated = with_factor_off_when(blend => blend.is_none_of([1]))
  expect outcome(Interner.load(same, piece)) == (2, 73, :complete)
  expect outcome(Interner.load(repeated, piece)) == (0, 0, :another_device)
  expect outcome(Interner.load(negated, piece)) == (0, 0, :another_device)
}

test "a piece from another interner is loaded, unless it repeats a configuration" {
  gpu = Blending.new()
  ours = gpu.after_drawing([1, 2]).save(0)
  loaded = Interner.load(gpu.device, ours + gpu.after_drawing([11, 12, 13]).save(2))
  expect outcome(loaded) == (3, 138, :complete)
  expect loaded.interner.effective_in(2, gpu.shader) == 13

  repeating = gpu.after_drawing([11, 12, 1]).save(2)
  expect outcome(Interner.load(gpu.device, ours + repeating)) == (2, 73, :damaged)
}

test "initial values and transition slots may differ" {
  a = Blending.new().after_three_draws().save()
  gpu = Blending.new(initial_factor: 6)
  var loaded = Interner.load(gpu.device, a, transition_slots: 0)
  expect outcome(loaded) == (3, a.size, :complete)
  loaded.interner.set(gpu.blend, 1)
  expect loaded.interner.intern() == known(2)
}

test "a device with no settings keeps its one configuration" {
  var state = Interner.new(Device.new())
  expect state.intern() == fresh(0)
  var loaded = Interner.load(Device.new(), state.save())
  expect loaded.interner.size() == 1 and loaded.interner.intern() == known(0)
}

test "a device of 200 words keeps its numbers" {
  var device = Device.new(), settings = List<Setting>()
  for _ in 0..200 { settings.push(device.add("color", max: u64.max_value())) }

  var state = Interner.new(device)
  for is_new in [true, false] {
    for number, setting in settings {
      state.set(setting, u64.max_value())
      expect state.intern() == Interned { number: u32(number), is_new }
    }

    state = Interner.load(device, state.save()).interner
  }
}
