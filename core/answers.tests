import random
import ./device { Setting }

// Whether each of count conditions holds.
fn spell_out(forks: [Fork], answer: u64, count: Size) -> List<Bool> {
  if count <= 64 { return List.filled_by(count, at => (answer >> at) & 1 == 1) }
  fork = forks[Int(answer)]
  half = low_half(count)
  spell_out(forks, fork.low, half) + spell_out(forks, fork.high, count - half)
}

test "an answer says which conditions hold, and is the same for values that are alike" (seed: u32) {
  count = each(0, 1, 64, 65, 128, 129, 300)
  var rng = random.new(seed), conditions = List<Condition>()
  for _ in 0..count {
    // Values that differ only in their lowest bit are always listed together.
    values =
      List.filled_by(rng.below(3), _ => u64(rng.below(4) * 2)).flat_map(even => [even, even + 1])
    setting = Setting { index: 0 }
    conditions.push(
      if rng.chance(0.5) { setting.is_one_of(values) } else { setting.is_none_of(values) }
    )
  }

  var forks = Forks.new()
  answers = forks.answer(conditions)
  for value in 0..10 {
    answer = answers.get(u64(value))
    expect spell_out(forks.all, answer, count)
      == conditions.map(condition => condition.holds_for(u64(value)))
    expect answer == answers.get(u64(value ^ 1))
  }
}

fn list_all(forks: List<Fork>, difference: Difference) -> List<(Size, Bool)> {
  if difference.halves(forks) is some((low, high)) {
    return list_all(forks, low) + list_all(forks, high)
  }

  var left = difference, found = List<(Size, Bool)>()
  while not left.is_empty() { found.push(left.pop(proof_only(forks))) }

  found
}

test "a difference gives just the conditions that tell two values apart, in order" {
  count = each(2, 64, 65, 300)
  var forks = Forks.new()
  answers = forks.answer(List.filled_by(count, at => Setting { index: 0 }.equals(u64(at))))
  difference = Difference {
    span: Span { start: 10, end: 10 + count },
    from: answers.get(u64(count - 1)),
    to: answers.get(0),
  }

  expect list_all(forks.all, difference) == [(10, true), (9 + count, false)]

  // tests/limits.tests aims at this limit.
  expect (difference.halves(forks.all) is none) == (count <= 64)
}
