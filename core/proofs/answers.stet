// Why an answer says just which conditions hold.

part of answers

spec fn is_fork(forks: [Fork], number: u64, low: u64, high: u64) -> Bool {
  number < forks.size and forks[number].low == low and forks[number].high == high
}

// The bits are right for the conditions before this one, and for its first few values.
spec fn have_noted(answers: Answers, conditions: [Condition], last: Int, done: Int) -> Bool {
  every value: u64 {
    every at in 0..64 {
      has_bit(answers.get(value), at)
        == if conditions.get(at) is some(condition) {
          is_noted = at < last
            or (at == last
              and any seen, listed in condition.values { seen < done and listed == value })
          (is_noted and condition.values.has(value)) != condition.is_negated
        } else {
          false
        }
    }
  }
}

proof fn says_the_same(forks: [Fork], more: [Fork], answer: u64, count: Size, at: Int) {
  require forks.is_prefix_of(more), says(forks, answer, count, at) is not none
  decreases count

  claim says(more, answer, count, at) == says(forks, answer, count, at)

  if count <= 64 { return }
  half = low_half(count)
  if at < half {
    says_the_same(forks, more, forks[answer].low, half, at)
  } else {
    says_the_same(forks, more, forks[answer].high, count - half, at - half)
  }
}

// More forks make no difference to the answers that there are.
pub proof fn stay_right(answers: Answers, conditions: [Condition], forks: [Fork], more: [Fork]) {
  require are_for(answers, conditions, forks), forks.is_prefix_of(more)

  claim are_for(answers, conditions, more)

  prove every value: u64 {
    every at, condition in conditions {
      says(more, answers.get(value), conditions.size, at) == condition.holds_for(value)
    }
  } by {
    says_the_same(forks, more, answers.get(value), conditions.size, at)
  }
}

pub proof fn zero_says_no(forks: [Fork], count: Size, at: Int) {
  require has_zero(forks)
  decreases count

  claim says(forks, 0, count, at) == false

  if count <= 64 { return }
  half = low_half(count)
  if at < half {
    zero_says_no(forks, half, at)
  } else {
    zero_says_no(forks, count - half, at - half)
  }
}
