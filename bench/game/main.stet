// Times a driver that replays a game's frames through one interner. Recording them isn't timed.
import gfxstate { Interner, Setting }
import ./frame { Frame }
import ./gpu { Gpu }
import ./scene { Game }

// Returns a checksum of the frame's answers.
fn replay(edit state: Interner, settings: [Setting], frame: Frame) -> u64 {
  var checksum: u64 = 0
  frame.replay(edit state, settings, (interned, _) => {
    checksum = checksum *% 31 +% u64(interned.number) +% u64(Int(interned.is_new))
  })

  checksum
}

fn main() {
  frames = if Env.args() is [count] { count.to_int() else panic("a count of frames") } else { 5000 }
  gpu = Gpu.new()
  (device, settings) = gpu.describe()
  var game = Game.new(gpu.maxes(), seed: 1), frame = Frame {}
  var state = Interner.new(device), checksum: u64 = 0, nanos = 0, draws = 0
  for _ in 0..frames {
    game.record_next(edit frame)
    start = FineClock.nanos()
    answers = replay(edit state, settings, frame)
    nanos += FineClock.nanos() - start
    checksum = checksum.rotate_left(7) ^ answers ^ state.hash()
    draws += frame.draws.size
  }

  Console.print("{draws} draws, {state.size()} configurations, checksum {checksum.hex(16)}")

  // This varies from build to build, so it's kept out of the output that `stet profile` compares.
  tenths = nanos * 10 / draws
  Log.line("{tenths / 10}.{tenths % 10} ns a draw, {state.hits}")
}
