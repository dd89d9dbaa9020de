// A switch should cost what it reaches, however many other settings were added in between. Only
// the built program shows that, since the answers are the same either way.
import gfxstate { Condition, Device, Interner, Setting }
import random
import /support/timing { compare, time_of }

// The times should be about equal, and this leaves room for a busy machine.
const max_slowdown = 10

// Adds a chain of settings that has nothing to do with the others.
fn add_unrelated(edit device: Device, count: Int) {
  var last = device.add("unrelated", max: 1, initial: 1)
  for _ in 1..count {
    last = device.add("unrelated", max: 1, initial: 1, off_when: [last.equals(0)])
  }
}

// An interner, and the settings whose changes are timed.
type Driver { state: Interner, settings: List<Setting> }

// Clears each setting and restores it, twenty times.
fn Driver.time_changes(edit self) -> Int {
  time_of(() => {
    for setting in @settings {
      for step in 0..40 { @state.set(setting, u64(step % 2)) }
    }
  })
}

fn compare_changes(name: Str, take together: Driver, take apart: Driver) {
  compare(
    "{name}, with unrelated settings in between,",
    max_slowdown,
    turns: 10,
    usual: () => together.time_changes(),
    other: () => apart.time_changes(),
  )
}

fn with_discard(is_apart: Bool) -> Driver {
  var device = Device.new()
  discard = device.add("discard", max: 1)
  if is_apart { add_unrelated(edit device, 100_000) }
  blend = device.add("blend", max: 1, initial: 1, off_when: [discard.equals(1)])
  _ = device.add("factor", max: 18, initial: 1, off_when: [blend.equals(0)])
  if not is_apart { add_unrelated(edit device, 100_000) }

  Driver { state: Interner.new(device), settings: [discard] }
}

// There are twenty settings, most of which depend on one or two of the last few. Each fills
// a word, so the gaps don't change how many words a switch reaches.
fn drawn_device(seed: u32, gap: Int, is_apart: Bool) -> Driver {
  var rng = random.new(seed), device = Device.new(), settings = List<Setting>()
  for index in 0..20 {
    var off_when = List<Condition>()
    for _ in 0..min(index, [0, 1, 1, 1, 1, 2, 2][rng.below(7)]) {
      controller = settings[index - 1 - rng.below(min(index, 3))]

      // Telling this many values apart keeps the settings below out of the mask tables.
      for unused in 0..[0, 0, 0, 256][rng.below(4)] {
        off_when.push(controller.equals(u64(unused) + 2))
      }

      off_when.push(controller.equals(u64(rng.below(2))))
    }

    settings.push(device.add("setting", u64.max_value(), initial: 1, off_when))
    if is_apart { add_unrelated(edit device, gap) }
  }

  if not is_apart {
    for _ in settings { add_unrelated(edit device, gap) }
  }

  Driver { state: Interner.new(device), settings }
}

fn main() {
  compare_changes(
    "discard",
    together: with_discard(is_apart: false),
    apart: with_discard(is_apart: true),
  )

  // The first gap makes a device of 60 words, which has mask tables, and the second a large one.
  for gap in [128, 2048] {
    for seed in 0..40 {
      compare_changes(
        "device {seed} with gaps of {gap}",
        together: drawn_device(u32(seed), gap, is_apart: false),
        apart: drawn_device(u32(seed), gap, is_apart: true),
      )
    }
  }
}
