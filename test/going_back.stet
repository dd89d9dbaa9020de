// Goes back to the game's configurations, and compares times that only the built program shows.
import gfxstate { Interned, Interner, Setting }
import /bench/game/gpu { Gpu }
import /bench/game/scene { Frame, Game }

// Plays the game's first 300 frames, and returns the hash at each number's first draw.
fn play(edit state: Interner, gpu: Gpu, settings: [Setting]) -> List<u64> {
  var game = Game.new(gpu.maxes(), seed: 1), frame = Frame { changes: [], draws: [] }
  var hashes = List<u64>()
  for at in 0..300 {
    if at % scene.frames_in_scene == 0 {
      game.start_scene(scene.full_scene)
    } else {
      game.advance()
    }

    game.record(edit frame)
    var next = 0
    for count in frame.draws {
      for change in frame.changes[next..next + count] {
        state.set(settings[change.setting], change.value)
      }

      next += count
      if state.intern().is_new { hashes.push(state.hash()) }
    }
  }

  hashes
}

fn each_number_comes_back(edit state: Interner, hashes: [u64]) {
  for number in reverse 0..state.size() {
    state.go_back_to(number)
    interned = state.intern()
    if interned != Interned { number: u32(number), is_new: false } {
      panic("configuration {number} came back as {interned}")
    }

    if state.hash() != hashes[number] { panic("configuration {number} has another hash") }
  }
}

// The call takes about a quarter of the time. The two take turns, and each counts its best, so that
// a busy machine slows them alike.
fn beats_doing_it_by_hand(edit state: Interner, settings: [Setting]) {
  var by_call = Int.max_value(), by_hand = Int.max_value()
  for _ in 0..30 {
    start = FineClock.nanos()
    for number in 0..state.size() { state.go_back_to(number) }
    middle = FineClock.nanos()
    for number in 0..state.size() {
      for setting in settings { state.set(setting, state.effective_in(u32(number), setting)) }
    }

    by_call = min(by_call, middle - start)
    by_hand = min(by_hand, FineClock.nanos() - middle)
  }

  if by_call >= by_hand {
    panic("going back took {by_call} ns, and {by_hand} ns by hand")
  }
}

fn main() {
  gpu = Gpu.new()
  (device, settings) = gpu.describe()
  var state = Interner.new(device)
  hashes = play(edit state, gpu, settings)
  each_number_comes_back(edit state, hashes)
  beats_doing_it_by_hand(edit state, settings)
}
