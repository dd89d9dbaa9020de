// Saves and loads at sizes that are too large for the ordinary tests, and compares times that only
// the built program shows.
import gfxstate { Device, Interned, Interner, Setting }
import /bench/game/frame { Frame }
import /bench/game/gpu { Gpu }
import /bench/game/scene { Game }
import /support/timing { compare, time_of }

// The times should be about equal, and this leaves room for a busy machine.
const max_slowdown = 10
const turns = 5

fn load_all(device: Device, file: [u8]) -> Interner {
  loaded = Interner.load(device, file)
  if loaded.reason != :complete or loaded.used != file.size {
    panic("loading stopped after {loaded.used} bytes of {file.size}: {loaded.reason}")
  }

  take loaded.interner
}

// Plays the game's first 300 frames twice. The first run appends a piece after each frame, and the
// second starts by loading them.
fn game_keeps_its_numbers() {
  gpu = Gpu.new()
  (device, settings) = gpu.describe()
  var file = List<u8>(), numbers = List<List<u32>>()
  for is_first_run in [true, false] {
    var game = Game.new(gpu.maxes(), seed: 1), frame = Frame {}
    var state = load_all(device, file)
    for at in 0..300 {
      game.record_next(edit frame)
      saved = state.size()
      var answers = List<Interned>()
      frame.replay(edit state, settings, (interned, _) => answers.push(interned))
      if is_first_run {
        numbers.push(answers.map(answer => answer.number))
        file.extend(state.save(saved))
      } else if answers != numbers[at].map(number => Interned { number, is_new: false }) {
        panic("frame {at} has other numbers after loading, or new ones")
      }
    }
  }
}

// Draws with a different shader each time.
fn fill(device: Device, shader: Setting, count: Int) -> Interner {
  var state = Interner.new(device)
  for value in 0..count {
    state.set(shader, u64(value))
    _ = state.intern()
  }

  state
}

fn time_last_rows(state: Interner) -> Int {
  time_of(() => {
    for rows in 0..1000 {
      if state.save(state.size() - rows % 10).is_empty() { panic("nothing was saved") }
    }
  })
}

fn compare_saves(name: Str, usual: Interner, other: Interner) {
  compare(
    name,
    max_slowdown,
    turns,
    usual: () => time_last_rows(usual),
    other: () => time_last_rows(other),
  )
}

fn time_load(device: Device, file: [u8]) -> Int {
  time_of(() => {
    if load_all(device, file).size() != 1_000_000 { panic("a million weren't loaded") }
  })
}

fn times_go_with_the_bytes() {
  var plain = Device.new()
  shader = plain.add("shader", max: 0xffff_ffff)

  // A hundred thousand values switch one setting off, and as many conditions another.
  var fussy = copy plain
  values = List.filled_by(100_000, at => u64(at) + 2_000_000)
  for _ in 0..2 { _ = plain.add("option", max: 1, initial: 1) }
  _ = fussy.add("option", max: 1, initial: 1, off_when: [shader.is_one_of(values)])
  _ = fussy.add("option", max: 1, initial: 1, off_when: values.map(value => shader.equals(value)))

  large = fill(plain, shader, 1_000_000)
  small = fill(plain, shader, 10)
  compare_saves("saving after a million configurations", small, large)
  compare_saves("saving with many conditions", small, fill(fussy, shader, 10))

  whole = large.save()
  var state = Interner.new(plain), pieces = List<u8>()
  for value in 0..1_000_000 {
    state.set(shader, u64(value))
    _ = state.intern()
    if value % 4 == 3 { pieces.extend(state.save(value - 3)) }
  }

  compare(
    "loading from many pieces",
    max_slowdown,
    turns,
    usual: () => time_load(plain, whole),
    other: () => time_load(plain, pieces),
  )

  file = fill(fussy, shader, 1_000_000).save()
  compare(
    "loading with many conditions",
    max_slowdown,
    turns,
    usual: () => time_load(plain, whole),
    other: () => time_load(fussy, file),
  )
}

fn main() {
  game_keeps_its_numbers()
  times_go_with_the_bytes()
}
