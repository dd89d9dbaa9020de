// Loading should take time that goes with the device and with the bytes, and not with their
// product. Only the built program shows that, since the answers are the same either way.
import gfxstate { Condition, Device, Interner, Setting }
import random
import /bench/game/frame { Frame }
import /bench/game/gpu { Gpu }
import /bench/game/scene { Game }
import /core/fingerprint
import /core/piece { Header }
import /support/draws { check_draw, fresh }
import /support/timing { compare }

const max_slowdown = 3

data Saved { device: Device, file: List<u8>, size: Size }

// As many bytes as the whole benchmark game saves. It starts a scene in every frame, which gets
// there much sooner.
fn saved_game() -> Saved {
  gpu = Gpu.new()
  (device, settings) = gpu.describe()
  var game = Game.new(gpu.maxes(), seed: 1, frames_in_scene: 1), frame = Frame {}
  var state = Interner.new(device), file = List<u8>()
  while file.size < 9_900_000 {
    game.record_next(edit frame)
    saved = state.size()
    frame.replay(edit state, settings, (_, _) => {})
    file.extend(state.save(saved))
  }

  Saved { device, file, size: state.size() }
}

// Counts in the first fifteen flags.
fn count_to(size: Size, take device: Device, flags: [Setting]) -> Saved {
  var state = Interner.new(device)
  for number in 0..size {
    for bit, flag in flags[..15] { state.set(flag, u64((number >> bit) & 1)) }
    check_draw(edit state, fresh(number))
  }

  Saved { device, file: state.save(), size }
}

fn ten_controllers_each() -> Saved {
  var device = Device.new(), controllers = List<Setting>(), flags = List<Setting>()
  for _ in 0..40 { controllers.push(device.add("controller", max: 1)) }
  for flag in 0..4000 {
    off_when = List.filled_by(10, at => controllers[(7 * (flag / 64) + 3 * at) % 40].equals(1))
    flags.push(device.add("flag", max: 1, initial: 1, off_when))
  }

  count_to(20_000, device, flags)
}

// Each flag has conditions on any of the controllers, and is on for the values that they keep. Now
// and then, one is off instead.
fn drawn_device(seed: u32, controller_count: Size, conditions: Size) -> Saved {
  var rng = random.new(seed), device = Device.new(), flags = List<Setting>()
  var controllers = List<Setting>()
  for _ in 0..controller_count { controllers.push(device.add("controller", max: 3)) }
  for flag in 0..5000 {
    var off_when = List<Condition>()
    for _ in 0..conditions {
      controller = controllers[rng.below(controller_count)]
      other = u64(rng.below(3)) + 1
      off_when.push(
        if rng.chance(0.5) { controller.equals(other) } else { controller.is_none_of([0, other]) }
      )
    }

    if flag >= 15 and rng.chance(0.01) { off_when.push(controllers[0].equals(0)) }
    flags.push(device.add("flag", max: [u64(1), 1, 2, 0xff][rng.below(4)], initial: 1, off_when))
  }

  count_to(5000, device, flags)
}

// Nearly every setting is a controller.
fn chain() -> Saved {
  var device = Device.new(), flags = List<Setting>()
  for _ in 0..15 { flags.push(device.add("flag", max: 1)) }

  var last = device.add("head", max: 1, initial: 1)
  for _ in 0..5000 {
    last = device.add("link", max: 1, initial: 1, off_when: [last.equals(0)])
  }

  count_to(16_000, device, flags)
}

fn Saved.time_load(self) -> Int {
  start = FineClock.nanos()
  loaded = Interner.load(@device, @file)
  time = FineClock.nanos() - start
  if loaded.reason != :complete or loaded.interner.size() != @size {
    panic("loading stopped after {loaded.interner.size()} of {@size}: {loaded.reason}")
  }

  time
}

fn compare_loads(name: Str, game: Saved, other: Saved) {
  compare(
    "loading {name}",
    max_slowdown,
    turns: 5,
    usual: () => game.time_load(),
    other: () => other.time_load(),
  )
}

// The last configuration has the first controller at 1, with its flags still on.
fn forgery_is_refused(saved: Saved) {
  width = 64
  var words = List.filled_by(saved.size * width, at => saved.file.load_le64(48 + at * 8))
  header = Header {
    first: 0,
    count: u32(saved.size),
    width: u64(width),
    fingerprint: fingerprint.of(saved.device),
  }

  if piece.write(header, words) != saved.file { panic("the piece has another layout") }
  words[words.size - width] |= 1
  loaded = Interner.load(saved.device, piece.write(header, words))
  if (loaded.interner.size(), loaded.used, loaded.reason) != (0, 0, :damaged) {
    panic("a forged piece loaded {loaded.used} bytes: {loaded.reason}")
  }
}

fn main() {
  game = saved_game()
  flags = ten_controllers_each()
  if flags.file.size != 10_240_057 { panic("the flags took {flags.file.size} bytes") }
  forgery_is_refused(flags)
  compare_loads("ten controllers each", game, flags)

  // These are about 10 MB too.
  compare_loads("a chain", game, chain())
  for controllers in [1, 40, 400] {
    for conditions in [1, 10] {
      name = "{conditions} conditions each on {controllers} controllers"
      compare_loads(
        name,
        game,
        drawn_device(u32(controllers + conditions), controllers, conditions),
      )
    }
  }
}
