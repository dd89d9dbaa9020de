// A change should cost what it switches on or off, however many values the conditions list. Only
// the built program shows that, since the answers are the same either way.
import gfxstate { Device, Interned, Interner, Setting }
import random
import /support/draws { check_draw, fresh, known }
import /support/timing { compare, time_of }

type Driver {
  state: Interner,
  shader: Setting,
  depth: Setting,
  options: List<Setting>,
  shaders: Int,
}

// Each option is off unless the shader is in its list.
fn Driver.new(shaders: Int, lists: [List<u64>]) -> Driver {
  var device = Device.new()
  shader = device.add("shader", max: 65_535)
  depth = device.add("depth", max: 7)
  var options = List<Setting>()
  for values in lists {
    options.push(device.add("option", max: 1, initial: 1, off_when: [shader.is_none_of(values)]))
  }

  Driver { state: Interner.new(device), shader, depth, options, shaders }
}

fn option_for_each(shaders: Int) -> Driver {
  Driver.new(shaders, List.filled_by(shaders, option => [u64(option)]))
}

fn twenty_options(shaders: Int, listed: Int) -> Driver {
  Driver.new(
    shaders,
    List.filled_by(20, option => List.filled_by(listed, at => u64((3 * option + at) % shaders))),
  )
}

fn Driver.draw(edit self, shader: Int, expected: Interned) {
  @state.set(@shader, u64(shader))
  check_draw(edit @state, expected)
}

fn only_the_shaders_option_counts(shaders: Int) {
  var driver = option_for_each(shaders)
  for shader in 0..shaders { driver.draw(shader, fresh(shader)) }
  driver.state.set(driver.shader, 3)
  driver.state.set(driver.options[4], 0)
  driver.draw(3, known(3))
  driver.draw(4, fresh(shaders))
  driver.state.set(driver.shader, 60_000)
  driver.state.set(driver.options[4], 1)
  driver.draw(60_000, fresh(shaders + 1))
  driver.draw(4, known(4))
}

fn shader_ten_enables(shaders: Int, listed: Int, expected: [Int]) {
  var driver = twenty_options(shaders, listed)
  driver.state.set(driver.shader, 10)
  enabled = List.filled_by(20, at => at).filter(at => driver.state.is_enabled(driver.options[at]))
  if enabled != expected {
    panic("{enabled} are enabled, with {listed} of {shaders} listed")
  }
}

// The shader takes steps of this size from 0, or else stays at 3.
fn Driver.time_frame(edit self, step: Int) -> Int {
  first = if step == 0 { 3 } else { 0 }
  shaders = List.filled_by(2000, draw => u64((first + step * draw) % @shaders))
  time_of(() => {
    for draw, shader in shaders {
      @state.set(@shader, shader)
      @state.set(@depth, u64(draw % 4))
      _ = @state.intern()
    }
  })
}

fn compare_frames(name: Str, take usual: Driver, take other: Driver, step: Int, max_slowdown: Int) {
  compare(
    "a frame with {name} and steps of {step}",
    max_slowdown,
    turns: 200,
    usual: () => usual.time_frame(step),
    other: () => other.time_frame(step),
  )
}

// Frames use eight shaders, which switch eight options. The idle options list all of those shaders
// or none, so they never switch. The second device has the same options in any order, and each also
// lists values that are never set.
fn idle_lists_cost_little(seed: u32, idle_options: Int, idle_values: Int) {
  var rng = random.new(seed)
  all = List.filled_by(8, shader => u64(shader))
  short = List.filled_by(8, _ => all.filter(_ => rng.chance(0.5)))
  idle = List.filled_by(idle_options, _ => all.filter(_ => seed % 2 == 0))
  lists = short + idle
  var long = copy lists
  for edit values in long {
    for _ in 0..idle_values { values.push(u64(8 + rng.below(60_000))) }
    rng.shuffle(edit values)
  }

  rng.shuffle(edit long)
  name = "seed {seed}, {idle_options} idle options and {idle_values} idle values"
  for step in [3, 0] {
    compare_frames(name, Driver.new(8, lists), Driver.new(8, long), step, max_slowdown: 10)
  }
}

fn main() {
  for seed in 0..4 {
    for (options, values) in [(0, 10_000), (100, 1000), (500, 100), (5000, 1), (20_000, 10)] {
      idle_lists_cost_little(u32(seed), options, values)
    }
  }

  for shaders in [64, 65, 1000, 5000] { only_the_shaders_option_counts(shaders) }
  shader_ten_enables(64, listed: 2, expected: [3])
  shader_ten_enables(64, listed: 32, expected: [0, 1, 2, 3, 15, 16, 17, 18, 19])
  shader_ten_enables(200, listed: 100, expected: [0, 1, 2, 3])

  for step in [37, 0] {
    for (shaders, max_slowdown) in [(65, 2), (1000, 10), (5000, 10)] {
      compare_frames(
        "{shaders} shaders",
        option_for_each(64),
        option_for_each(shaders),
        step,
        max_slowdown,
      )
    }
  }

  for (shaders, listed) in [(64, 32), (200, 100)] {
    compare_frames(
      "lists of {listed}",
      twenty_options(64, 2),
      twenty_options(shaders, listed),
      37,
      4,
    )
  }
}
