// Callers may have saved hashes, so the ones here were recorded from the package's first version.
// If one of these tests fails, mend the code, and don't record it again.

import gfxstate { Device, Interner }
import /bench/game/gpu { Gpu }

test "a blending device's hashes are those of the first version" {
  var device = Device.new()
  cull = device.add("cull", max: 2, initial: 1)
  blend = device.add("blend", max: 1)
  factor = device.add("factor", max: 18, initial: 7, off_when: [blend.equals(0)])
  var state = Interner.new(device), hashes = List<u64>()
  hashes.push(state.hash())
  for (setting, value) in [(blend, 1), (factor, 18), (cull, 2)] {
    state.set(setting, u64(value))
    hashes.push(state.hash())
  }

  expect hashes
    == [0xe4d9_7177_1b65_2c20, 0xbc40_75f2_ef43_1a44, 0x2302_75d7_91e4_22cc, 0x9089_f05f_bf88_f8e7]
}

// The hash of settings that have no conditions, and are each at their largest value.
fn hash_at(maxes: [u64]) -> u64 {
  var device = Device.new()
  for max in maxes { _ = device.add("setting", max, initial: max) }

  Interner.new(device).hash()
}

test "settings are packed as in the first version" {
  // A setting that can only be 0 still takes a bit.
  expect hash_at([0, 5]) == 0x0887_12be_8a58_2fca

  // These just fill a word, and then just don't.
  expect hash_at([1, (1 << 63) - 1]) == 0xde0a_564c_bcd0_60c4
  expect hash_at([2, (1 << 63) - 1]) == 0x7614_eec2_84ca_0914

  // A later setting doesn't go back into a gap.
  expect hash_at([1, u64.max_value(), 1]) == 0xaf7d_9994_be04_ca36
}

test "devices on either side of 64 words hash as in the first version" {
  maxes = List.filled_by(65, at => u64.max_value() - u64(at))
  expect hash_at(maxes[..64]) == 0x67fa_2af1_25e2_20f1
  expect hash_at(maxes) == 0x46e0_54cb_ab79_4c59
}

test "the game's device hashes as in the first version" {
  gpu = Gpu.new()
  (device, settings) = gpu.describe()
  var state = Interner.new(device), hashes = List<u64>()
  for divisor in 1..=3 {
    for index, max in gpu.maxes() { state.set(settings[index], max.ceil_div(u64(divisor))) }
    hashes.push(state.hash())
  }

  expect hashes == [0x2228_9f30_e620_7151, 0xebfa_3a03_f6b9_249d, 0x511a_be80_db06_eb4d]
}
