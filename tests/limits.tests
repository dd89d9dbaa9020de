// Compares the package with the plain model at the limits where it changes its method: 64 words, a
// maximum of 64, 64 conditions, 256 kinds and 1,024 table entries. The tests in core/ check that
// these are still the limits.

import random { Rng }
import /support/plans { Plan, Rule, one_of }
import ./model { Model, Rig }

fn Model.add(edit self, max: u64, rules: [Rule] = []) -> Int {
  @plans.push(Plan { max, rules })
  @values.push(0)
  @plans.size - 1
}

// Usually a value that a condition names, or one that's next to it or has the same low six bits.
fn Model.telling_value(self, edit rng: Rng, setting: Int) -> u64 {
  max = @plans[setting].max
  var named: List<u64> = [0, max]
  for plan in @plans {
    for rule in plan.rules {
      if rule.controller == setting { named.extend(rule.values) }
    }
  }

  near = named[rng.below(named.size)]
  value = [near, near, near, near +% 1, near -% 1, near +% 64, near -% 64, 0][rng.below(8)]
  if value <= max { value } else { near }
}

// Starts from any values, and changes up to three of the given settings before each draw. Now and
// then it goes back to a number first.
fn roam(edit rng: Rng, take model: Model, busy: [Int], draws: Int) {
  for setting in busy {
    model.values[setting] = model.telling_value(edit rng, setting)
  }

  var rig = Rig.new(model, transition_slots: [256, 2, 0][rng.below(3)])
  rig.compare_settings()
  for _ in 0..draws {
    if rng.chance(0.2) { rig.go_back(edit rng) }
    for _ in 0..rng.below(4) {
      setting = busy[rng.below(busy.size)]
      rig.set(setting, rig.model.telling_value(edit rng, setting))
    }

    rig.compare_settings()
    rig.draw()
  }

  rig.compare_history()
}

// The first word controls the last two, and the last has switches of its own.
test "devices of about 64 words agree with the model" (seed: u32) {
  words = each(63, 64, 65, 66)
  var rng = random.new(seed), model = Model { plans: [], values: [] }
  gate = model.add(1)
  mode = model.add(3, [one_of(gate, [1])])
  for _ in 3..words { _ = model.add(u64.max_value()) }

  wide = model.add(u64.max_value(), [one_of(mode, [2])])
  flag = model.add(1, [one_of(wide, [1, u64.max_value()])])
  option = model.add(2, [one_of(flag, [0]), one_of(mode, [3])])
  top = model.add((1 << 61) - 1, [one_of(option, [1])])
  roam(edit rng, model, [gate, mode, mode + 1, wide, flag, option, top], draws: 30)
}

// Two conditions on the shader name this many values between them. The shader can be switched off,
// and has three levels of settings below it.
fn name_values(seed: u32, count: Int, max: u64) {
  var rng = random.new(seed), model = Model { plans: [], values: [] }
  first = u64(rng.below(2))
  stride = u64([1, 3, 64][rng.below(3)])
  named = List.filled_by(count, at => min(first + u64(at) * stride, max))
  split = rng.below(count + 1)

  gate = model.add(1)
  shader = model.add(max, [one_of(gate, [1])])
  left = model.add(1, [one_of(shader, named[..split])])
  right = model.add(2, [
    Rule { controller: shader, values: named[split..], is_off_inside: rng.chance(0.5) },
  ])

  below = model.add(3, [one_of(left, [0]), one_of(right, [2])])
  lowest = model.add(1, [one_of(below, [1]), one_of(gate, [u64(rng.below(2))])])
  roam(edit rng, model, [gate, shader, shader, shader, left, right, below, lowest], draws: 60)
}

// The conditions name a few values, or as many as a small controller has.
test "a controller whose maximum is about 64, or far more, agrees with the model" (seed: u32) {
  name_values(seed, count: each(3, 63, 66), max: each(u64(63), u64(64), u64(65), u64.max_value()))
}

// Each option has a value of the shader to itself, and shares another. One device is small, and has
// tables for up to 256 kinds. The other has none, and its answers fork after 64 conditions.
test "a controller with many conditions agrees with the model" {
  options = each(64, 65, 129, 255, 256)
  var rng = random.new(u32(each(0..2))), model = Model { plans: [], values: [] }
  gate = model.add(1)
  shader = model.add(0xffff, [one_of(gate, [1])])
  for option in 0..options {
    values = [u64(option), u64(rng.below(4))]
    _ = model.add(1, [Rule { controller: shader, values, is_off_inside: rng.chance(0.5) }])
  }

  last = model.plans.size - 1
  below = model.add(3, [one_of(last, [0]), one_of(shader + 1, [1])])
  for _ in 0..each(0, 64) { _ = model.add(u64.max_value()) }

  model.values = model.plans.map(plan => plan.max)
  roam(edit rng, model, [gate, shader, shader, shader, shader + 1, last, below], draws: 40)
}

// A controller whose conditions tell all of its values apart, with one setting for each of its
// bits.
fn Model.add_selector(edit self, kinds: Int, rules: [Rule]) -> Int {
  selector = @add(u64(kinds - 1), rules)
  all = List.filled_by(kinds, value => u64(value))
  for bit in 0..(kinds - 1).bit_width() {
    _ = @add(1, [one_of(selector, all.filter(value => (value >> bit) & 1 == 1))])
  }

  selector
}

// The last setting has all the selectors above it, so its table needs the product of their kinds:
// 1,024 for the first two lists, and then 1,020, 1,025 and 2,048.
test "every entry of a table of about 1,024 agrees with the model" {
  shapes: List<List<Int>> = [[2; 10][..], [16, 8, 8], [17, 12, 5], [5, 5, 41], [16, 16, 8]]
  kinds = shapes[each(0..shapes.size)]
  is_chained = each(false, true)
  var model = Model { plans: [], values: [] }, selectors = List<Int>()
  for count in kinds {
    var rules = List<Rule>()
    if is_chained and selectors.last() is some(above) { rules.push(one_of(above, [1])) }
    selectors.push(model.add_selector(count, rules))
  }

  _ = model.add(7, selectors.map(selector => one_of(selector, [1])))
  model.values = model.plans.map(plan => plan.max)
  var rig = Rig.new(model), entries = 1
  for count in kinds { entries *= count }
  for entry in 0..entries {
    var rest = entry
    for at, selector in selectors {
      rig.set(selector, u64(rest % kinds[at]))
      rest /= kinds[at]
    }

    rig.compare_values()
  }
}
