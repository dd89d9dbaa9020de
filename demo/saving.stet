// A toy driver that keeps its numbers in a file, so that a later run can prepare ahead.
import gfxstate { Device, Interner }
import io

fn main() {
  var device = Device.new()
  shader = device.add("shader", max: 0xffff)

  var cache = io.open_appender("configurations.bin")
  loaded = Interner.load(device, cache.file.read_all())
  match loaded.reason {
    :complete => {}
    :another_device => Log.line("the cache is for another device, so nothing will be saved")
    :damaged | :out_of_sequence => {
      Log.line("dropping the end of the cache: {loaded.reason}")
      cache.cut_to(loaded.used)  // What's appended after a bad piece would never be loaded.
    }
  }

  var state = take loaded.interner
  for number in 0..state.size() {
    Console.print("prepare {number} ahead, with shader {state.effective_in(u32(number), shader)}")
  }

  for frame in [[7, 9], [9, 4]] {
    saved = state.size()
    for object in frame {
      state.set(shader, u64(object))
      interned = state.intern()
      Console.print("{if interned.is_new { "prepare" } else { "reuse" }} {interned.number}")
    }

    if loaded.reason != :another_device and state.size() > saved {
      cache.add(state.save(from: saved))
    }
  }
}
