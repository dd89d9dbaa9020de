import random
import ./device { Setting }

// Whether each of count conditions holds.
fn spell_out(forks: [Fork], answer: u64, count: Size) -> List<Bool> {
  if count <= 64 { return List.filled_by(count, at => (answer >> at) & 1 == 1) }
  fork = forks[Int(answer)]
  half = low_half(count)
  spell_out(forks, fork.low, half) + spell_out(forks, fork.high, count - half)
}

test "an answer says which conditions hold, and is the same for values that are alike" (seed: u32) {
  count = each(0, 1, 64, 65, 128, 129, 300)
  var rng = random.new(seed), conditions = List<Condition>()
  for _ in 0..count {
    // Values that differ only in their lowest bit are always listed together.
    values =
      List.filled_by(rng.below(3), _ => u64(rng.below(4) * 2)).flat_map(even => [even, even + 1])
    setting = Setting { index: 0 }
    conditions.push(
      if rng.chance(0.5) { setting.is_one_of(values) } else { setting.is_none_of(values) }
    )
  }

  var forks = Forks.new()
  answers = forks.answer(conditions)
  for value in 0..10 {
    answer = answers.get(u64(value))
    expect spell_out(forks.all, answer, count)
      == conditions.map(condition => condition.holds_for(u64(value)))
    expect answer == answers.get(u64(value ^ 1))
  }
}
