// An invented device with a hundred settings, and frames of draws for it.
import random
import /support/plans { Plan, zero }

// The setting is off while the one that it needs is 0 or off.
fn plan(edit all: List<Plan>, name: Str, max: u64, needs: Int? = none) -> Int {
  all.push(Plan { name, max, rules: if needs is some(needed) { [zero(needed)] } else { [] } })
  all.size - 1
}

pub fn hundred_settings() -> List<Plan> {
  var all = List<Plan>()
  _ = plan(edit all, "vertex shader", 0xffff_ffff)
  _ = plan(edit all, "topology", 10)
  for _ in 0..10 {
    attribute = plan(edit all, "attribute", 1)
    for max in [u64(127), 15, 2047] { _ = plan(edit all, "attribute layout", max, attribute) }
  }

  raster = plan(edit all, "rasterize", 1)
  _ = plan(edit all, "fragment shader", 0xffff_ffff, raster)
  for max in [u64(3), 1, 2, 1, 6, 0xffff, 1, 1] { _ = plan(edit all, "raster mode", max, raster) }
  depth = plan(edit all, "depth test", 1, raster)
  for max in [u64(1), 7] { _ = plan(edit all, "depth mode", max, depth) }
  stencil = plan(edit all, "stencil test", 1, raster)
  for _ in 0..8 { _ = plan(edit all, "stencil operation", 7, stencil) }
  for _ in 0..4 {
    format = plan(edit all, "target format", 127, raster)
    _ = plan(edit all, "write mask", 15, format)
    blend = plan(edit all, "blend", 1, format)
    for max in [u64(18), 18, 4, 18, 18, 4] { _ = plan(edit all, "blend equation", max, blend) }
  }

  all
}

// Every setting starts at this, so they all start enabled.
pub const initial: u64 = 1

pub data Change { setting: u32, value: u64, is_drawn: Bool }

// Changes one or two settings before each draw, and ends by putting them all back, so that the
// frame can be played again.
pub fn frame(plans: [Plan], draws: Int) -> List<Change> {
  var rng = random.new(1), values = List.filled(plans.size, initial), changes = List<Change>()
  for _ in 0..draws {
    for left in reverse 0..1 + rng.below(2) {
      setting = rng.below(plans.size)
      max = plans[setting].max
      values[setting] = (values[setting] + 1 + rng.next() % max) % (max + 1)
      changes.push(Change { setting: u32(setting), value: values[setting], is_drawn: left == 0 })
    }
  }

  for setting in 0..plans.size {
    changes.push(Change { setting: u32(setting), value: initial, is_drawn: false })
  }

  changes
}
