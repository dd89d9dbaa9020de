// Times devices that are unlike the game's, so that tuning for it doesn't slow them down unnoticed.
import gfxstate { Condition, Device, Interner, Setting }
import random

const maxes: List<u64> = [1, 1, 1, 1, 1, 1, 3, 3, 7, 7, 15, 0xffff]
const draws_in_frame = 2000

// Two thirds of the settings depend on one or two earlier ones, which are no more than `reach`
// back.
fn describe(size: Int, reach: Int, max_depth: Int) -> (Device, List<Setting>) {
  var rng = random.new(1), device = Device.new(), settings = List<Setting>(), depths = List<Int>()
  for index in 0..size {
    var off_when = List<Condition>(), depth = 0
    for _ in 0..min(index, [0, 0, 1, 1, 1, 2][rng.below(6)]) {
      controller = index - 1 - rng.below(min(index, reach))
      if depths[controller] >= max_depth { continue }
      off_when.push(settings[controller].equals(0))
      depth = max(depth, depths[controller] + 1)
    }

    settings.push(device.add("setting", maxes[index % maxes.size], 1, off_when))
    depths.push(depth)
  }

  (device, settings)
}

// Each frame clears a setting and restores it, a thousand times.
fn report(name: Str, size: Int, reach: Int, max_depth: Int) {
  (device, settings) = describe(size, reach, max_depth)
  var rng = random.new(2), frame = List<Setting>()
  for _ in 0..draws_in_frame / 2 { frame.push(settings[rng.below(size)]) }

  var making = Int.max_value(), playing = Int.max_value(), checksum: u64 = 0
  for _ in 0..5 {
    start = FineClock.nanos()
    var state = Interner.new(device)
    making = min(making, FineClock.nanos() - start)
    for _ in 0..50 {
      frame_start = FineClock.nanos()
      for setting in frame {
        for value in 0..2 {
          state.set(setting, u64(value))
          checksum = checksum *% 31 +% u64(state.intern().number) +% state.hash()
        }
      }

      playing = min(playing, FineClock.nanos() - frame_start)
    }
  }

  per_draw = (F64(playing) / F64(draws_in_frame)).to_fixed(1)
  Console.print(
    "{name.pad_end(24)}{per_draw.pad_start(7)} ns a draw, {making / 1000} us to make, checksum {checksum.hex(16)}"
  )
}

fn main() {
  report("3 settings", 3, reach: 3, max_depth: 3)
  report("100, in no order", 100, reach: 100, max_depth: 3)
  report("100, of any depth", 100, reach: 4, max_depth: 100)
  report("1,000 settings", 1000, reach: 10, max_depth: 3)
  report("2,000 settings", 2000, reach: 10, max_depth: 3)
  report("100,000 settings", 100_000, reach: 10, max_depth: 3)
}
