// The device of three settings that most of the cases in this folder use.

import gfxstate { Device, Interner, Loaded, Setting, StopReason }
import /support/draws { fresh }

pub data Blending { device: Device, blend: Setting, factor: Setting, shader: Setting }

pub fn Blending.new(initial_factor: u64 = 1) -> Blending {
  var device = Device.new()
  blend = device.add("blend", max: 1)
  factor = device.add("factor", max: 18, initial: initial_factor, off_when: [blend.equals(0)])
  shader = device.add("shader", max: 65_535)
  Blending { device, blend, factor, shader }
}

pub fn Blending.after_three_draws(self) -> Interner {
  var state = Interner.new(@device)
  expect state.intern() == fresh(0)
  state.set(@blend, 1)
  expect state.intern() == fresh(1)
  state.set(@factor, 6)
  expect state.intern() == fresh(2)
  state
}

pub fn Blending.after_drawing(self, shaders: [u64]) -> Interner {
  var state = Interner.new(@device)
  for number, shader in shaders {
    state.set(@shader, shader)
    expect state.intern() == fresh(number)
  }

  state
}

pub fn Blending.effective(self, state: Interner) -> List<u64> {
  [@blend, @factor, @shader].map(setting => state.effective(setting))
}

pub fn Blending.effective_in(self, state: Interner, number: u32) -> List<u64> {
  [@blend, @factor, @shader].map(setting => state.effective_in(number, setting))
}

// The size that was loaded, the bytes that were used, and why loading stopped.
pub fn outcome(loaded: Loaded) -> (Int, Int, StopReason) {
  (loaded.interner.size(), loaded.used, loaded.reason)
}
