// Saving and loading, from a driver's side.

import gfxstate { Device, Interned, Interner, NoSuchNumber, Setting }

fn fresh(number: u32) -> Interned { Interned { number, is_new: true } }

data Gpu { device: Device, blend: Setting, factor: Setting, shader: Setting }

fn Gpu.new(initial_factor: u64 = 1) -> Gpu {
  var device = Device.new()
  blend = device.add("blend", max: 1)
  factor = device.add("factor", max: 18, initial: initial_factor, off_when: [blend.equals(0)])
  shader = device.add("shader", max: 65_535)
  Gpu { device, blend, factor, shader }
}

fn Gpu.after_three_draws(self) -> Interner {
  var state = Interner.new(@device)
  expect state.intern() == fresh(0)
  state.set(@blend, 1)
  expect state.intern() == fresh(1)
  state.set(@factor, 6)
  expect state.intern() == fresh(2)
  state
}

test "a piece can begin at any number up to the table's size" {
  state = Gpu.new().after_three_draws()
  for from in 0..=3 { expect state.save(from).size <= (3 - from) * 8 + 64 }
  expect state.save() == state.save(0)

  from = each(-1, 4, 1 << 32, Int.max_value())
  expect state.save(from) fails NoSuchNumber { number: from, size: 3 }
}

expect "{NoSuchNumber { number: 5, size: 4 }}"
  == "can't save from number 5 of a table whose size is 4"

test "a piece doesn't depend on current or initial values, hits or earlier configurations" {
  gpu = Gpu.new(initial_factor: 6)
  var state = Interner.new(gpu.device, transition_slots: 0)
  for shader in [1, 2, 1] {
    state.set(gpu.shader, u64(shader))
    _ = state.intern()
  }

  state.set(gpu.shader, 0)
  state.set(gpu.blend, 1)
  expect state.intern() == fresh(2)
  state.set(gpu.shader, 9)
  expect state.save(2) == Gpu.new().after_three_draws().save(2)
}
