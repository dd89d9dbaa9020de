// A switch should cost what it reaches, however many other settings were added in between. Only
// the built program shows that, since the answers are the same either way.
import gfxstate { Device, Interner, Setting }

// This leaves room for a busy machine. Testing the unrelated settings costs a hundred times more.
const max_slowdown = 10

// Adds a chain of settings that has nothing to do with the others.
fn add_unrelated(edit device: Device, count: Int) {
  var last = device.add("unrelated", max: 1, initial: 1)
  for _ in 1..count {
    last = device.add("unrelated", max: 1, initial: 1, off_when: [last.equals(0)])
  }
}

// The best time seen, in nanoseconds, for clearing a setting and restoring it twenty times.
fn time_changes(edit state: Interner, setting: Setting) -> Int {
  var best = Int.max_value()
  for _ in 0..10 {
    start = FineClock.nanos()
    for step in 0..40 { state.set(setting, u64(step % 2)) }
    best = min(best, FineClock.nanos() - start)
  }

  best
}

fn compare(name: Str, together: Int, apart: Int) {
  if apart > together * max_slowdown {
    panic("{name} took {apart} ns with unrelated settings in between, and {together} ns without")
  }
}

fn time_discard(is_apart: Bool) -> Int {
  var device = Device.new()
  discard = device.add("discard", max: 1)
  if is_apart { add_unrelated(edit device, 100_000) }
  blend = device.add("blend", max: 1, initial: 1, off_when: [discard.equals(1)])
  _ = device.add("factor", max: 18, initial: 1, off_when: [blend.equals(0)])
  if not is_apart { add_unrelated(edit device, 100_000) }

  var state = Interner.new(device)
  time_changes(edit state, discard)
}

fn main() {
  compare("discard", together: time_discard(is_apart: false), apart: time_discard(is_apart: true))
}
