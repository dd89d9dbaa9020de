// Uses that a driver would seldom make, but whose answers it may rely on.

import gfxstate { Device, Interner, OutOfRange }
import /support/draws { fresh, known }
import ./blending { Blending, outcome }

test "a copy of an interner goes its own way" {
  gpu = Blending.new()
  var original = Interner.new(gpu.device)
  expect original.intern() == fresh(0)
  original.set(gpu.factor, 6)

  var copied = copy original
  original.set(gpu.shader, 7)
  copied.set(gpu.blend, 1)
  expect original.intern() == fresh(1) and copied.intern() == fresh(1)
  expect gpu.effective_in(original, 1) == [0, 0, 7] and gpu.effective_in(copied, 1) == [1, 6, 0]
}

test "another device's setting means the one in its position" {
  gpu = Blending.new()
  var state = Interner.new(gpu.device), other = Device.new()
  cull = other.add("cull", max: 2)
  expect state.set(cull, 2) fails OutOfRange { name: "blend", value: 2, max: 1 }
  state.set(cull, 1)
  expect gpu.effective(state) == [1, 1, 0]
}

test "a setting that's always off keeps its last value, which isn't saved" {
  var gpu = Blending.new()
  spare = gpu.device.add("spare", max: 7, initial: 3, off_when: [gpu.shader.is_none_of([])])
  var state = Interner.new(gpu.device)
  expect state.intern() == fresh(0)
  state.set(spare, 5)
  expect state.intern() == known(0)
  state.go_back_to(0)
  expect not state.is_enabled(spare) and state.get(spare) == 5 and state.effective(spare) == 0

  var loaded = Interner.load(gpu.device, state.save())
  expect outcome(loaded) == (1, 65, :complete)
  expect loaded.interner.get(spare) == 3 and loaded.interner.intern() == known(0)
}
