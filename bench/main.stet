// Times a draw, with the changes before it, on a device of a hundred settings.
import ./players { Fast, Rehashing }
import ./workload

const draws_per_case = 5_000_000

// Prints the time for a draw in the first frame, which fills the table, and in the best later one.
fn report<E>(name: Str, draws: Int, play: fn() -> List<u32> fails E) fails E {
  var times = List<F64>(), configurations = 0
  for _ in 0..draws_per_case / draws {
    start = FineClock.nanos()
    numbers = play()
    times.push(F64(FineClock.nanos() - start) / F64(draws))
    configurations = Int(numbers.max() else panic("a frame has draws")) + 1
  }

  best = times[1..].min() else panic("a frame is played more than once")
  Console.print(
    "  {name.pad_end(16)}{times[0].to_fixed(1).pad_start(7)} ns at first,{best.to_fixed(1).pad_start(7)} ns later, {configurations} configurations"
  )
}

fn main() {
  plans = workload.hundred_settings()
  for draws in [2000, 20_000, 1_000_000] {
    frame = workload.frame(plans, draws)
    var cached = Fast.new(plans), uncached = Fast.new(plans, 0), plain = Rehashing.new(plans)
    Console.print("{plans.size} settings, {draws} draws in a frame")
    report("interner", draws, () => cached.play(frame))
    report("no transitions", draws, () => uncached.play(frame))
    report("rehashing", draws, () => plain.play(frame))
    Console.print("  {cached.interner.hits}")
  }
}
