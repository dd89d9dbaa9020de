// A switch should cost what it reaches, however many other settings were added in between. Only
// the built program shows that, since the answers are the same either way.
import gfxstate { Condition, Device, Interner, Setting }
import random

// The times should be about equal, and this leaves room for a busy machine.
const max_slowdown = 10

// Adds a chain of settings that has nothing to do with the others.
fn add_unrelated(edit device: Device, count: Int) {
  var last = device.add("unrelated", max: 1, initial: 1)
  for _ in 1..count {
    last = device.add("unrelated", max: 1, initial: 1, off_when: [last.equals(0)])
  }
}

// The best time seen, in nanoseconds, for clearing a setting and restoring it twenty times.
fn time_changes(edit state: Interner, setting: Setting) -> Int {
  var best = Int.max_value()
  for _ in 0..10 {
    start = FineClock.nanos()
    for step in 0..40 { state.set(setting, u64(step % 2)) }
    best = min(best, FineClock.nanos() - start)
  }

  best
}

fn compare(name: Str, together: Int, apart: Int) {
  if apart > together * max_slowdown {
    panic("{name} took {apart} ns with unrelated settings in between, and {together} ns without")
  }
}

fn time_discard(is_apart: Bool) -> Int {
  var device = Device.new()
  discard = device.add("discard", max: 1)
  if is_apart { add_unrelated(edit device, 100_000) }
  blend = device.add("blend", max: 1, initial: 1, off_when: [discard.equals(1)])
  _ = device.add("factor", max: 18, initial: 1, off_when: [blend.equals(0)])
  if not is_apart { add_unrelated(edit device, 100_000) }

  var state = Interner.new(device)
  time_changes(edit state, discard)
}

// Times changes to twenty settings, most of which depend on one or two of the last few. Each fills
// a word, so the gaps don't change how many words a switch reaches.
fn time_drawn_device(seed: u32, gap: Int, is_apart: Bool) -> Int {
  var rng = random.new(seed), device = Device.new(), settings = List<Setting>()
  for index in 0..20 {
    var off_when = List<Condition>()
    for _ in 0..min(index, [0, 1, 1, 1, 1, 2, 2][rng.below(7)]) {
      controller = settings[index - 1 - rng.below(min(index, 3))]

      // Telling this many values apart keeps the settings below out of the mask tables.
      for unused in 0..[0, 0, 0, 256][rng.below(4)] {
        off_when.push(controller.equals(u64(unused) + 2))
      }

      off_when.push(controller.equals(u64(rng.below(2))))
    }

    settings.push(device.add("setting", u64.max_value(), initial: 1, off_when))
    if is_apart { add_unrelated(edit device, gap) }
  }

  if not is_apart {
    for _ in settings { add_unrelated(edit device, gap) }
  }

  var state = Interner.new(device)
  var total = 0
  for setting in settings { total += time_changes(edit state, setting) }

  total
}

fn main() {
  compare("discard", together: time_discard(is_apart: false), apart: time_discard(is_apart: true))

  // The first gap makes a device of 60 words, which has mask tables, and the second a large one.
  for gap in [128, 2048] {
    for seed in 0..40 {
      compare(
        "device {seed} with gaps of {gap}",
        together: time_drawn_device(u32(seed), gap, is_apart: false),
        apart: time_drawn_device(u32(seed), gap, is_apart: true),
      )
    }
  }
}
