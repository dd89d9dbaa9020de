// Going back to a configuration by its number, from a driver's side.

import gfxstate { Device, Hits, Interner, NotInterned, Setting }
import /support/draws { fresh, known }
import ./blending { Blending }

// Blend, factor and shader are 0, 0, 0 in number 0, and then 1, 1, 0 and 1, 6, 0 and 1, 6, 7.
fn after_four_draws(gpu: Blending) -> Interner {
  var state = gpu.after_three_draws()
  state.set(gpu.shader, 7)
  expect state.intern() == fresh(3)
  state
}

test "going back restores the settings and the hash, and isn't a draw" {
  gpu = Blending.new()
  var early = Interner.new(gpu.device)
  expect early.intern() == fresh(0)
  early.set(gpu.blend, 1)
  expect early.intern() == fresh(1)

  var state = after_four_draws(gpu)
  piece = state.save()
  state.go_back_to(1)
  expect gpu.effective(state) == [1, 1, 0] and state.hash() == early.hash()
  expect state.size() == 4 and state.hits == Hits {} and state.save() == piece
  expect state.intern() == known(1)
}

test "changes and draws go on from the configuration that was gone back to" {
  gpu = Blending.new()
  var state = after_four_draws(gpu)
  state.go_back_to(2)
  state.set(gpu.shader, 7)
  expect state.intern() == known(3)
  state.go_back_to(1)
  state.set(gpu.shader, 7)
  expect state.intern() == fresh(4)
}

test "going back to the last number undoes changes that weren't drawn" {
  gpu = Blending.new()
  var state = after_four_draws(gpu)
  state.set(gpu.shader, 9)
  state.go_back_to(3)
  state.go_back_to(3)
  expect state.effective(gpu.shader) == 7
  expect state.intern() == known(3) and state.size() == 4
}

test "going back and forth counts as no change" {
  var state = Blending.new().after_drawing([7, 9])
  state.go_back_to(0)
  state.go_back_to(1)
  expect state.hits == Hits {}
  expect state.intern() == known(1) and state.hits == Hits { unchanged: 1 }
}

test "a number that hasn't been given out is refused, and nothing changes" {
  gpu = Blending.new()
  var state = after_four_draws(gpu)
  state.set(gpu.shader, 9)
  for number in [4, 4_294_967_295, 1 << 32, -1] {
    expect state.go_back_to(number) fails NotInterned { number, size: 4 }
  }

  expect state.effective(gpu.shader) == 9 and state.intern() == fresh(4)
  state.go_back_to(4)
  expect state.intern() == known(4)

  var unused = Interner.new(gpu.device)
  expect unused.go_back_to(0) fails NotInterned { number: 0, size: 0 }
}

expect "{NotInterned { number: 5, size: 4 }}"
  == "can't go back to number 5 of a table whose size is 4"

test "a number that was loaded will do, before any draw" {
  gpu = Blending.new()
  piece = after_four_draws(gpu).save(0)
  var state = Interner.load(gpu.device, piece).interner
  state.go_back_to(3)
  expect gpu.effective(state) == [1, 6, 7] and state.intern() == known(3)
  state.go_back_to(2)
  expect state.intern() == known(2) and state.save(0) == piece
}

test "a setting that's disabled after going back keeps the last value that it was given" {
  gpu = Blending.new()
  var state = after_four_draws(gpu)
  state.go_back_to(0)
  expect gpu.effective(state) == [0, 0, 0] and state.get(gpu.factor) == 6
  expect state.intern() == known(0)
  state.set(gpu.blend, 1)
  expect state.intern() == known(2)

  // Going back gives a value too.
  state.go_back_to(1)
  state.go_back_to(0)
  state.set(gpu.blend, 1)
  expect state.intern() == known(1)
}

// Its effective value is 0 before and after, but it mustn't come on with its stored one.
test "a setting that going back enables takes the number's value, even if that's 0" {
  gpu = Blending.new()
  var state = after_four_draws(gpu)
  state.set(gpu.factor, 0)
  expect state.intern() == fresh(4)
  state.set(gpu.blend, 0)
  state.set(gpu.factor, 9)
  state.go_back_to(4)
  expect state.get(gpu.factor) == 0 and state.intern() == known(4)
}

test "a device with no settings goes back to its one configuration" {
  var state = Interner.new(Device.new(), transition_slots: each(32_768, 0))
  expect state.intern() == fresh(0)
  state.go_back_to(0)
  expect state.intern() == known(0)
}

test "a device of 200 words goes on from the configuration that was gone back to" {
  var device = Device.new(), settings = List<Setting>()
  for _ in 0..200 { settings.push(device.add("color", max: u64.max_value())) }

  var state = Interner.new(device, transition_slots: each(32_768, 0))
  for number, setting in settings {
    state.set(setting, u64.max_value())
    expect state.intern() == fresh(number)
  }

  state.go_back_to(50)
  state.set(settings[51], u64.max_value())
  expect state.intern() == known(51)
  state.go_back_to(10)
  state.set(settings[51], u64.max_value())
  expect state.intern() == fresh(200)
}
