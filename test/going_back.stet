// Goes back to the game's configurations and to those of long chains, and compares times that only
// the built program shows.
import gfxstate { Condition, Device, Interner, Setting }
import random
import /bench/game/frame { Frame }
import /bench/game/gpu { Gpu }
import /bench/game/scene { Game }
import /support/draws { check_draw, known }
import /support/timing { compare, time_of }

// Plays the game's first 300 frames, and returns the hash at each number's first draw.
fn play(edit state: Interner, gpu: Gpu, settings: [Setting]) -> List<u64> {
  var game = Game.new(gpu.maxes(), seed: 1), frame = Frame {}
  var hashes = List<u64>()
  for _ in 0..300 {
    game.record_next(edit frame)
    frame.replay(edit state, settings, (interned, drawn) => {
      if interned.is_new { hashes.push(drawn.hash()) }
    })
  }

  hashes
}

fn each_number_comes_back(edit state: Interner, hashes: [u64]) {
  for number in reverse 0..state.size() {
    state.go_back_to(number)
    check_draw(edit state, known(number))
    if state.hash() != hashes[number] { panic("configuration {number} has another hash") }
  }
}

// The call takes about a quarter of the time.
fn beats_doing_it_by_hand(edit state: Interner, settings: [Setting]) {
  var by_hand = copy state
  compare(
    "going back",
    max_slowdown: 1,
    turns: 30,
    usual: () => time_of(() => visit_each_by_hand(edit by_hand, settings)),
    other: () => time_of(() => visit_each(edit state)),
  )
}

fn visit_each(edit state: Interner) {
  for number in 0..state.size() { state.go_back_to(number) }
}

fn visit_each_by_hand(edit state: Interner, settings: [Setting]) {
  for number in 0..state.size() {
    for setting in settings { state.set(setting, state.effective_in(u32(number), setting)) }
  }
}

// The best time seen for going back to 0 and to 1, whichever is longer, in nanoseconds.
fn time_both_ways(edit state: Interner, settings: [Setting]) -> Int {
  var best = [Int.max_value(); 2]
  for _ in 0..3 {
    // This way, each setting that comes on switches others off, until it's given its own value.
    for setting in settings { state.set(setting, 1) }
    for number in 0..2 {
      best[number] = min(best[number], time_of(() => state.go_back_to(number)))
      check_draw(edit state, known(number))
    }
  }

  max(best[0], best[1])
}

// Each flag is off when the one before is 1, so changing one can flip all the later ones.
fn chain_comes_back(size: Int, limit: Duration) {
  var device = Device.new()
  var flags: List<Setting> = [device.add("flag", max: 1)]
  for before in 0..size - 1 {
    flags.push(device.add("flag", max: 1, off_when: [flags[before].equals(1)]))
  }

  var state = Interner.new(device)
  _ = state.intern()
  for flag in flags { state.set(flag, 1) }
  _ = state.intern()

  for number in 0..2 {
    time = time_of(() => state.go_back_to(number))
    if time > limit.micros() * 1000 { panic("going back on {size} flags took {time} ns") }
    for at, flag in flags {
      is_on = number == 0 or at % 2 == 0
      if state.is_enabled(flag) != is_on or state.get(flag) != u64(if is_on { number } else { 0 }) {
        panic("flag {at} is wrong after going back to {number}")
      }
    }

    check_draw(edit state, known(number))
  }
}

// Making an interner takes time in step with the device, and going back should take no more,
// however the changes reach each other. Each setting has conditions on the last few, and some on
// the first.
fn keeps_in_step(seed: u32, size: Int) {
  var rng = random.new(seed), device = Device.new(), settings = List<Setting>()
  reach = 1 + rng.below(3)
  for index in 0..size {
    var off_when = List<Condition>()
    for _ in 0..min(index, 1 + Int(rng.chance(0.1))) {
      before = settings[index - 1 - rng.below(min(index, reach))]
      off_when.push(if rng.chance(0.5) { before.equals(1) } else { before.is_none_of([0]) })
    }

    if index > 0 and rng.chance(0.1) { off_when.push(settings[0].equals(2)) }
    settings.push(
      device.add("setting", max: 1 + u64(Int(index == 0 or rng.chance(0.1))), off_when: off_when)
    )
  }

  start = FineClock.nanos()
  var state = Interner.new(device)
  making = FineClock.nanos() - start
  _ = state.intern()

  for setting in settings { state.set(setting, 1) }
  _ = state.intern()
  time = time_both_ways(edit state, settings)
  if time > making {
    panic("going back took {time} ns on device {seed}, and making it {making} ns")
  }
}

fn main() {
  // The first size has tables, and the second doesn't.
  for size in [3000, 20_000] {
    for seed in 0..10 { keeps_in_step(u32(seed), size) }
  }

  chain_comes_back(30_000, limit: 100ms)
  chain_comes_back(100_000, limit: 500ms)

  gpu = Gpu.new()
  (device, settings) = gpu.describe()
  var state = Interner.new(device)
  hashes = play(edit state, gpu, settings)
  each_number_comes_back(edit state, hashes)
  beats_doing_it_by_hand(edit state, settings)
}
