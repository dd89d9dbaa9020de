// An invented game, which records the commands that a driver gets for each frame. Settings are
// known here by their positions.
import random { Rng }
import ./frame { Change, Frame }

const bound_settings = 29

// A material's values for every setting, how many a binding sets, and the ways that it's varied.
data Material { values: List<u32>, size: Int, variants: List<Change> }

// Each draw is one of the material's variants.
data Batch { material: Int, draws: List<Int> }

pub type Game {
  rng: Rng,
  maxes: List<u64>,
  defaults: List<u32>,
  bound: List<Int>,  // The settings in which materials differ.
  materials: List<Material> = [],
  batches: List<Batch> = [],
  current: List<u32>,
  batches_in_scene: Int,
  frames_in_scene: Int,
  frames_recorded: Int = 0,
}

// A scene's size is in batches of about ten draws. Each binds a material, and then varies it.
pub fn Game.new(
  maxes: [u64],
  seed: Int,
  batches_in_scene: Int = 2000,
  frames_in_scene: Int = 100,
) -> Game {
  var rng = random.new(seed)
  defaults = maxes.map(max => if rng.chance(0.1) { u32(0) } else { other(edit rng, max, 0) })
  var bound = List.filled_by(maxes.size, at => at)
  rng.shuffle(edit bound)
  bound.sort_by(at => maxes[at] < 0xffff_ffff)  // Shaders are always among them.
  bound.truncate(bound_settings)
  current = List.filled(maxes.size, u32(0))
  Game { rng, maxes, defaults, bound, current, batches_in_scene, frames_in_scene }
}

// Records the next frame over the one that's given, so that its memory is used again.
pub fn Game.record_next(edit self, edit frame: Frame) {
  if @frames_recorded % @frames_in_scene == 0 {
    @start_scene(@batches_in_scene)
  } else {
    @advance()
  }

  @record(edit frame)
  @frames_recorded += 1
}

// Any value but the given one.
fn other(edit rng: Rng, max: u64, value: u32) -> u32 {
  u32((u64(value) + 1 + rng.next() % max) % (max + 1))
}

fn Game.new_material(edit self) -> Material {
  var values = copy @defaults
  for setting in [@bound[0]] + @rng.sample(@bound, 6) {
    values[setting] = other(edit @rng, @maxes[setting], @defaults[setting])
  }

  var variants = List<Change>()
  for _ in 0..6 {
    setting = @rng.below(values.size)
    if variants.is_empty() {
      variants.push(Change { setting: u32(setting), value: values[setting] })
    }

    for _ in 0..min(Int(@maxes[setting]), 2) {
      value = other(edit @rng, @maxes[setting], values[setting])
      variants.push_unique(Change { setting: u32(setting), value })
    }
  }

  Material { values, size: @rng.between(10, 30), variants }
}

// Keeps a fifth of the materials. A few of them take most of the batches.
fn Game.start_scene(edit self, batches: Int) {
  common = batches / 40 + 1
  count = common + batches * 7 / 20
  while @materials.size < count { @materials.push(@new_material()) }
  for at in 0..count {
    if at % 5 != 0 { @materials[at] = @new_material() }
  }

  @batches.clear()
  for at in 0..batches {
    material = if common <= at < count { at } else { @rng.below(@rng.below(common) + 1) }
    @batches.push(Batch { material, draws: [] })
  }

  for at in 0..batches * 10 {
    edit batch = @batches[if at < batches { at } else { @rng.below(batches) }]
    batch.draws.push(@rng.below(@materials[batch.material].variants.size))
  }

  @rng.shuffle(edit @batches)
}

// Moves or replaces about three draws in a hundred.
fn Game.advance(edit self) {
  for _ in 0..@batches.size / 200 {
    @batches.swap(@rng.below(@batches.size), @rng.below(@batches.size))
  }

  for _ in 0..@batches.size / 10 {
    edit batch = @batches[@rng.below(@batches.size)]
    moved = batch.draws.remove(@rng.below(batch.draws.size))
    batch.draws.insert(@rng.below(batch.draws.size + 1), moved)
  }

  for _ in 0..@batches.size / 10 {
    edit batch = @batches[@rng.below(@batches.size)]
    batch.draws[@rng.below(batch.draws.size)] = @rng.below(@materials[batch.material].variants.size)
  }
}

fn Game.record(edit self, edit frame: Frame) {
  frame.changes.clear()
  frame.draws.clear()
  for batch in @batches {
    material = @materials[batch.material]
    var varied = 0
    for at, draw in batch.draws {
      start = frame.changes.size
      variant = material.variants[draw]
      if at == 0 {
        bind(material, variant, @bound, edit @current, edit frame.changes)
      } else {
        if varied != variant.setting {
          update(varied, material.values[varied], edit @current, edit frame.changes)
        }

        update(variant.setting, variant.value, edit @current, edit frame.changes)
      }

      varied = variant.setting
      frame.draws.push(u8(frame.changes.size - start))
    }
  }
}

fn update(setting: Int, value: u32, edit current: [u32], edit changes: List<Change>) {
  if current[setting] == value { return }
  current[setting] = value
  changes.push(Change { setting: u32(setting), value })
}

// Sets whatever differs, and then enough others to the values that they already have.
fn bind(
  material: Material,
  variant: Change,
  bound: [Int],
  edit current: [u32],
  edit changes: List<Change>,
) {
  end = changes.size + material.size
  for setting, value in material.values {
    update(
      setting,
      if setting == variant.setting { variant.value } else { value },
      edit current,
      edit changes,
    )
  }

  for setting in bound.first_items(max(end - changes.size, 0)) {
    changes.push(Change { setting: u32(setting), value: current[setting] })
  }
}
