// Compares the package with a plain model of SPEC.md, on generated devices and on a game. The model
// packs, hashes and caches nothing, and shares no code with the package.

import gfxstate { Device, Interned, Interner, Setting }
import random { Rng }
import /bench/game/frame { Frame }
import /bench/game/gpu { Gpu }
import /bench/game/scene { Game }
import /support/plans { Plan, Rule, describe }

pub data Model { plans: List<Plan>, values: List<u64>, seen: List<List<u64?>> = [] }

// Each setting's value, or none if it's disabled.
fn Model.effective(self) -> List<u64?> {
  var effective = List<u64?>()
  for index, plan in @plans {
    is_off = plan.rules.any(
      rule => rule.values.has(effective[rule.controller] else 0) == rule.is_off_inside
    )
    effective.push(if is_off { none } else { @values[index] })
  }

  effective
}

fn Model.intern(edit self) -> Interned {
  effective = @effective()
  if @seen.find(effective) is some(at) { return Interned { number: u32(at), is_new: false } }
  @seen.push(effective)
  Interned { number: u32(@seen.size - 1), is_new: true }
}

// A setting that's disabled in that configuration isn't given a value.
fn Model.go_back_to(edit self, number: Int) {
  for index, effective in @seen[number] {
    if effective is some(value) { @values[index] = value }
  }
}

// The real thing beside its model.
pub data Rig { model: Model, device: Device, interner: Interner, settings: List<Setting> }

// The model's current values become the device's initial ones.
pub fn Rig.new(take model: Model, transition_slots: Size = 0) -> Rig {
  (device, settings) = describe(model.plans, at => model.values[at])
  Rig { model, interner: Interner.new(device, transition_slots), device, settings }
}

pub fn Rig.set(edit self, index: Int, value: u64) {
  @model.values[index] = value
  @interner.set(@settings[index], value)
}

pub fn Rig.draw(edit self) { expect @interner.intern() == @model.intern() }

// Goes back to any number that has been given out.
pub fn Rig.go_back(edit self, edit rng: Rng) {
  if @model.seen.is_empty() { return }
  number = rng.below(@model.seen.size)
  before = (@interner.size(), @interner.hits)
  @model.go_back_to(number)
  @interner.go_back_to(number)
  expect @model.effective() == @model.seen[number] and (@interner.size(), @interner.hits) == before
  @compare_values()
}

pub fn Rig.compare_values(self) {
  for index, effective in @model.effective() {
    expect @interner.get(@settings[index]) == @model.values[index]
    expect @interner.is_enabled(@settings[index]) == (effective is not none)
    expect @interner.effective(@settings[index]) == (effective else 0)
  }
}

pub fn Rig.compare_settings(self) {
  @compare_values()

  // An interner with no conditions and no history hashes the effective values from scratch.
  plans = @model.plans.map(plan => Plan { ..plan, rules: [] })
  scratch = Rig.new(Model { plans, values: @model.effective().map(value => value else 0) })
  expect @interner.hash() == scratch.interner.hash()
}

pub fn Rig.compare_history(self) {
  expect @interner.size() == @model.seen.size
  for number, configuration in @model.seen {
    for index, value in configuration {
      expect @interner.effective_in(u32(number), @settings[index]) == (value else 0)
    }
  }
}

// There are only a few choices, so that conditions often hold and configurations recur. Some are
// the same in their low bits.
fn any_value(edit rng: Rng, max: u64) -> u64 {
  [0, min(1, max), max / 2, max, min(64, max)][rng.below(5)]
}

const any_maxes: List<u64> = [0, 1, 1, 1, 2, 5, 255, 0xffff_ffff, (1 << 63) - 1, u64.max_value()]

// With these, many settings share a word.
const small_maxes: List<u64> = [1, 1, 1, 1, 1, 2, 3, 7, 63, 64]

fn any_model(edit rng: Rng, size: Int, maxes: [u64]) -> Model {
  var model = Model { plans: [], values: [] }
  for index in 0..size {
    var rules = List<Rule>()
    for _ in 0..min(index, [0, 0, 1, 1, 1, 2, 3][rng.below(7)]) {
      controller = rng.below(index)
      var values = List<u64>()
      for _ in 0..rng.below(4) {
        values.push(any_value(edit rng, model.plans[controller].max))
      }

      rules.push(Rule { controller, values, is_off_inside: rng.chance(0.7) })
    }

    // Neighbors often share their conditions, as they do on a real device.
    if index > 0 and rng.chance(0.3) { rules = model.plans[index - 1].rules }
    max = maxes[rng.below(maxes.size)]
    model.plans.push(Plan { max, rules })
    model.values.push(any_value(edit rng, max))
  }

  model
}

// Makes up to four changes before each draw. One run spreads them evenly, and another gives most of
// them to a few busy settings, so that transitions recur. Now and then it goes back to a number,
// before, between or after the changes.
fn walk(seed: u32, size: Int, draws: Int, maxes: [u64] = any_maxes) {
  var rng = random.new(seed)
  var rig = Rig.new(any_model(edit rng, size, maxes), transition_slots: [256, 3, 1, 0][seed % 4])
  focus = each(0.0, 0.95)
  busy = [rng.below(size), rng.below(size), rng.below(size)]
  rig.compare_settings()
  for _ in 0..draws {
    for _ in 0..rng.below(5) {
      if rng.chance(0.05) { rig.go_back(edit rng) }
      index = if rng.chance(focus) { busy[rng.below(3)] } else { rng.below(size) }
      rig.set(index, any_value(edit rng, rig.model.plans[index].max))
    }

    if rng.chance(0.1) { rig.go_back(edit rng) }
    rig.compare_settings()
    rig.draw()
  }

  rig.compare_history()
}

type SmallSize = Int where 1 <= it <= 10

test "a small device agrees with the model" (seed: u32, size: SmallSize) {
  walk(seed, size, draws: 100)
}

type MediumSize = Int where 11 <= it <= 50

// Some of these settings are too deep for a table, and depend on others that aren't.
test "a deep device agrees with the model" (seed: u32, size: MediumSize, is_dense: Bool) {
  walk(seed, size, draws: 50, maxes: if is_dense { small_maxes } else { any_maxes })
}

test "a device of a hundred settings agrees with the model" {
  walk(u32(each(0..10)), size: 100, draws: 100)
}

// This is too large for tables and guesses.
test "a device of two hundred settings agrees with the model" {
  walk(u32(each(0..8)), size: 200, draws: 100)
}

test "a device of a thousand settings agrees with the model" { walk(1, size: 1000, draws: 40) }

// Where a piece ends in a file, and how many configurations the file has by then.
data Mark { length: Int, size: Int }

// Each run starts with other initial values, and appends pieces to a file. A crash then cuts the
// file anywhere, and the model forgets the configurations that aren't in a whole piece.
fn relaunch(seed: u32, size: Int, maxes: [u64]) {
  var rng = random.new(seed), model = any_model(edit rng, size, maxes)
  var file = List<u8>(), marks: List<Mark> = [Mark { length: 0, size: 0 }]
  for _ in 0..5 {
    if rng.chance(0.5) { file.truncate(file.size - rng.below(file.size / 2 + 1)) }
    marks.retain(mark => mark.length <= file.size)
    kept = marks[marks.size - 1]
    model.seen.truncate(kept.size)
    model.values = model.plans.map(plan => any_value(edit rng, plan.max))

    var rig = Rig.new(model)
    loaded = Interner.load(rig.device, file, transition_slots: [256, 3, 1, 0][rng.below(4)])
    expect loaded.used == kept.length
    expect loaded.reason == if kept.length == file.size { :complete } else { :damaged }
    file.truncate(loaded.used)
    rig.interner = take loaded.interner
    rig.compare_history()
    rig.compare_settings()

    for _ in 0..20 {
      if rng.chance(0.2) { rig.go_back(edit rng) }
      rig.draw()
      for _ in 0..rng.below(3) {
        index = rng.below(size)
        rig.set(index, any_value(edit rng, rig.model.plans[index].max))
      }

      if rng.chance(0.3) {
        file.extend(rig.interner.save(marks[marks.size - 1].size))
        marks.push(Mark { length: file.size, size: rig.interner.size() })
      }
    }

    model = rig.model
  }
}

test "a small device that's saved and loaded agrees with the model" (seed: u32, size: SmallSize) {
  relaunch(seed, size, any_maxes)
}

test "larger devices that are saved and loaded agree with the model" {
  relaunch(u32(each(0..4)), size: each(40, 200), maxes: each(small_maxes, any_maxes))
}

test "a game's frames agree with the model" {
  gpu = Gpu.new()
  plans = gpu.plans
  var rig = Rig.new(Model { plans, values: plans.map(_ => u64(0)) }, transition_slots: 32_768)
  var game = Game.new(gpu.maxes(), seed: 1, batches_in_scene: 40, frames_in_scene: 4)
  var frame = Frame {}
  for _ in 0..8 {
    game.record_next(edit frame)
    frame.for_each_draw(changes => {
      for change in changes { rig.set(change.setting, change.value) }
      rig.draw()
    })

    rig.compare_settings()
  }

  rig.compare_history()
  expect rig.interner.hits.by_transition > rig.interner.hits.by_probe

  var rng = random.new(1)
  for _ in 0..100 {
    rig.go_back(edit rng)
    rig.draw()
  }
}
