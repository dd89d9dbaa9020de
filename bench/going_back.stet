// Times going back to the game's configurations, with the call and by hand.
import gfxstate { Interner, Setting }
import random
import ./game/frame { Frame }
import ./game/gpu { Gpu }
import ./game/scene { Game }
import /support/timing { best_time }

// Returns the number of each draw in the game's first frame.
fn first_frame(edit state: Interner, gpu: Gpu, settings: [Setting]) -> List<u32> {
  var game = Game.new(gpu.maxes(), seed: 1), frame = Frame {}, numbers = List<u32>()
  game.record_next(edit frame)
  frame.replay(edit state, settings, (interned, _) => numbers.push(interned.number))
  numbers
}

// The best time seen for going back to one number, in nanoseconds.
fn time_each<E>(numbers: [u32], go_back: fn(u32) fails E) -> Int {
  total = best_time(50, () => {
    for number in numbers { go_back(number) }
  })

  total / numbers.size
}

fn report(name: Str, edit state: Interner, settings: [Setting], numbers: [u32]) {
  by_call = time_each(numbers, number => state.go_back_to(number))
  by_hand = time_each(numbers, number => {
    for setting in settings { state.set(setting, state.effective_in(number, setting)) }
  })

  Console.print("{name}: {by_call} ns, or {by_hand} ns by hand")
}

fn main() {
  gpu = Gpu.new()
  (device, settings) = gpu.describe()
  var state = Interner.new(device), rng = random.new(1)
  drawn = first_frame(edit state, gpu, settings)
  report("in the order of a frame's draws", edit state, settings, drawn)
  report("in no order", edit state, settings, drawn.map(_ => u32(rng.below(state.size()))))

  // These have far less in common than the game's do.
  var unrelated = List<u32>()
  for _ in 0..5000 {
    for at, max in gpu.maxes() { state.set(settings[at], rng.next() % (max + 1)) }
    unrelated.push(state.intern().number)
  }

  report("with every value random", edit state, settings, unrelated)
}
