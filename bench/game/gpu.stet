// An invented device with a hundred settings. About two thirds of them can be switched off.
import gfxstate { Condition, Device, Setting }

pub data Gpu { device: Device, settings: List<Setting>, maxes: List<u64> }

fn Gpu.add(edit self, name: Str, max: u64, off_when: [Condition] = []) -> Setting {
  setting = @device.add(name, max, off_when: off_when)
  @settings.push(setting)
  @maxes.push(max)
  setting
}

fn Gpu.add_all(edit self, name: Str, maxes: [u64], off_when: [Condition] = []) {
  for max in maxes { _ = @add(name, max, off_when) }
}

pub fn Gpu.new() -> Gpu {
  var gpu = Gpu { device: Device.new(), settings: [], maxes: [] }
  gpu.add_geometry()
  gpu.add_rasterizer()
  gpu.add_depth_and_stencil()
  gpu.add_shading()
  gpu
}

fn Gpu.add_geometry(edit self) {
  @add_all("vertex program", [0xffff_ffff, 0xffff])
  topology = @add("topology", 7)
  @add_all("primitive restart", [1], [topology.is_none_of([2, 4, 5])])
  @add_all("line mode", [3, 1, 1], [topology.is_none_of([1, 2])])
  tessellation = @add("tessellation", 1)
  @add_all("patch", [0xffff, 31, 2], [tessellation.equals(0)])
  skinning = @add("skinning", 1)
  @add_all("bones", [3, 1], [skinning.equals(0)])
  @add_all("vertex option", [1, 1, 1, 1, 3, 1, 1, 7])
}

fn Gpu.add_rasterizer(edit self) {
  @add_all("raster mode", [2, 1, 2, 1, 1])
  samples = @add("samples", 4)
  @add_all("coverage", [1, 1, 0xffff], [samples.equals(0)])
  sample_shading = @add("sample shading", 1, [samples.equals(0)])
  @add_all("shading rate", [3], [sample_shading.equals(0)])
}

fn Gpu.add_depth_and_stencil(edit self) {
  format = @add("depth format", 4)
  depth = @add("depth test", 1, [format.equals(0)])
  @add_all("depth mode", [1, 7, 1], [depth.equals(0)])
  bias = @add("depth bias", 1, [depth.equals(0)])
  @add_all("bias mode", [3, 1], [bias.equals(0)])
  stencil = @add("stencil test", 1, [format.is_none_of([3, 4])])
  @add_all("front stencil", [7, 7, 7, 7], [stencil.equals(0)])
  two_sided = @add("two-sided stencil", 1, [stencil.equals(0)])
  @add_all("back stencil", [7, 7, 7, 7], [two_sided.equals(0)])
}

fn Gpu.add_shading(edit self) {
  @add_all("fragment program", [0xffff_ffff, 0xffff])
  @add_all("fragment option", [1, 1, 1, 3, 1, 1, 1])
  alpha = @add("alpha test", 1)
  @add_all("alpha function", [7], [alpha.equals(0)])
  fog = @add("fog", 3)
  @add_all("fog option", [1, 1], [fog.equals(0)])
  shadows = @add("shadows", 1)
  @add_all("shadow option", [3, 1, 1], [shadows.equals(0)])
  @add_all("output option", [1, 2])
  logic = @add("logic op", 1)
  @add_all("logic function", [15], [logic.equals(0)])
  for _ in 0..3 {
    format = @add("target format", 15)
    @add_all("write mask", [15, 1], [format.equals(0)])
    blend = @add("blend", 1, [format.is_one_of([0, 13, 14, 15]), logic.equals(1)])
    operation = @add("blend operation", 4, [blend.equals(0)])
    @add_all("color factor", [14, 14], [blend.equals(0), operation.is_one_of([3, 4])])
    @add_all("alpha factor", [14, 14], [blend.equals(0)])
  }
}
