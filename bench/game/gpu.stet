// An invented device with a hundred settings. About two thirds of them can be switched off.
import gfxstate { Device, Setting }
import /support/plans { Plan, Rule, describe, none_of, one_of, zero }

pub data Gpu { plans: List<Plan> }

pub fn Gpu.new() -> Gpu {
  var gpu = Gpu { plans: [] }
  gpu.add_geometry()
  gpu.add_rasterizer()
  gpu.add_depth_and_stencil()
  gpu.add_shading()
  gpu
}

pub fn Gpu.maxes(self) -> List<u64> { @plans.map(plan => plan.max) }

// Every setting starts at 0.
pub fn Gpu.describe(self) -> (Device, List<Setting>) { describe(@plans, _ => 0) }

fn Gpu.add(edit self, name: Str, max: u64, off_when: [Rule] = []) -> Int {
  @plans.push(Plan { name, max, rules: off_when })
  @plans.size - 1
}

fn Gpu.add_all(edit self, name: Str, maxes: [u64], off_when: [Rule] = []) {
  for max in maxes { _ = @add(name, max, off_when) }
}

fn Gpu.add_geometry(edit self) {
  @add_all("vertex program", [0xffff_ffff, 0xffff])
  topology = @add("topology", 7)
  @add_all("primitive restart", [1], [none_of(topology, [2, 4, 5])])
  @add_all("line mode", [3, 1, 1], [none_of(topology, [1, 2])])
  tessellation = @add("tessellation", 1)
  @add_all("patch", [0xffff, 31, 2], [zero(tessellation)])
  skinning = @add("skinning", 1)
  @add_all("bones", [3, 1], [zero(skinning)])
  @add_all("vertex option", [1, 1, 1, 1, 3, 1, 1, 7])
}

fn Gpu.add_rasterizer(edit self) {
  @add_all("raster mode", [2, 1, 2, 1, 1])
  samples = @add("samples", 4)
  @add_all("coverage", [1, 1, 0xffff], [zero(samples)])
  sample_shading = @add("sample shading", 1, [zero(samples)])
  @add_all("shading rate", [3], [zero(sample_shading)])
}

fn Gpu.add_depth_and_stencil(edit self) {
  format = @add("depth format", 4)
  depth = @add("depth test", 1, [zero(format)])
  @add_all("depth mode", [1, 7, 1], [zero(depth)])
  bias = @add("depth bias", 1, [zero(depth)])
  @add_all("bias mode", [3, 1], [zero(bias)])
  stencil = @add("stencil test", 1, [none_of(format, [3, 4])])
  @add_all("front stencil", [7, 7, 7, 7], [zero(stencil)])
  two_sided = @add("two-sided stencil", 1, [zero(stencil)])
  @add_all("back stencil", [7, 7, 7, 7], [zero(two_sided)])
}

fn Gpu.add_shading(edit self) {
  @add_all("fragment program", [0xffff_ffff, 0xffff])
  @add_all("fragment option", [1, 1, 1, 3, 1, 1, 1])
  alpha = @add("alpha test", 1)
  @add_all("alpha function", [7], [zero(alpha)])
  fog = @add("fog", 3)
  @add_all("fog option", [1, 1], [zero(fog)])
  shadows = @add("shadows", 1)
  @add_all("shadow option", [3, 1, 1], [zero(shadows)])
  @add_all("output option", [1, 2])
  logic = @add("logic op", 1)
  @add_all("logic function", [15], [zero(logic)])
  for _ in 0..3 {
    format = @add("target format", 15)
    @add_all("write mask", [15, 1], [zero(format)])
    blend = @add("blend", 1, [one_of(format, [0, 13, 14, 15]), one_of(logic, [1])])
    operation = @add("blend operation", 4, [zero(blend)])
    @add_all("color factor", [14, 14], [zero(blend), one_of(operation, [3, 4])])
    @add_all("alpha factor", [14, 14], [zero(blend)])
  }
}
