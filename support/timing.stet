// Timing for benchmarks and scripts. All times are in nanoseconds.

pub fn time_of<E>(job: fn() fails E) -> Int {
  start = FineClock.nanos()
  job()
  FineClock.nanos() - start
}

pub fn best_time<E>(tries: Int, job: fn() fails E) -> Int {
  var best = Int.max_value()
  for _ in 0..tries { best = min(best, time_of(job)) }

  best
}

// Panics unless the other job takes less than max_slowdown times as long as the usual one. Each
// returns its own time, so that it can leave out its preparations and checks. The two take turns,
// and each counts its best, so that a busy machine slows them alike.
pub fn compare<E>(
  name: Str,
  max_slowdown: Int,
  turns: Int,
  usual: fn() -> Int fails E,
  other: fn() -> Int fails E,
) {
  var usual_time = Int.max_value(), other_time = Int.max_value()
  for _ in 0..turns {
    usual_time = min(usual_time, usual())
    other_time = min(other_time, other())
  }

  if other_time >= usual_time * max_slowdown {
    panic("{name} took {other_time} ns, which isn't under {max_slowdown} times {usual_time} ns")
  }
}
