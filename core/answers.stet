// Works out in advance which of a controller's conditions hold for each value, in a form that makes
// it quick to find the ones that tell two values apart.

part proofs/answers

import masks
import ./device { Condition, are_alike }
import ./lookup { Lookup }

// An answer says which of some conditions hold. For up to 64 of them, it has a bit for each. For
// more, it's the number of a fork, which has an answer for each half. If none holds, it's 0.
pub data Fork { low: u64, high: u64 }

// How many of a fork's conditions are in its low half. It's a multiple of 64, so no bit is wasted.
pub fn low_half(count: Size) -> Size {
  claim count <= 64 or 0 < result < count

  count.ceil_div(128) * 64
}

pub type Answers = Lookup<u64>

// No fork is here twice, so halves that agree have equal answers, and needn't be looked into.
pub type Forks { pub readonly all: List<Fork>, numbers: Map<Fork, u64> }
  claim has_zero(@all)
  claim every fork, number in @numbers { @all.get(Int(number)) == fork }

pub fn Forks.new() -> Forks {
  zero = Fork { low: 0, high: 0 }
  var numbers = Map<Fork, u64>()
  numbers[zero] = 0
  Forks { all: [zero], numbers }
}

fn Forks.number(edit self, low: u64, high: u64) -> u64 {
  claim (old @all).is_prefix_of(@all) and result < @all.size
  claim @all[result] == Fork { low, high }

  fork = Fork { low, high }
  number = @numbers.get_or_insert(fork, u64(@all.size))
  if number == @all.size { @all.push(fork) }
  number
}

pub fn Forks.answer(edit self, conditions: [Condition]) -> Answers {
  decreases conditions.size

  claim (old @all).is_prefix_of(@all) and are_for(result, conditions, @all)

  if conditions.size <= 64 { return answer_in_bits(conditions, proof_only(@all)) }

  half = low_half(conditions.size)
  low = @answer(conditions[..half])
  spec earlier = @all
  high = @answer(conditions[half..])
  answers = @join(low, high)
  proof stay_right(low, conditions[..half], earlier, @all)
  answers
}

fn Forks.join(edit self, low: Answers, high: Answers) -> Answers {
  claim (old @all).is_prefix_of(@all)
  claim every value: u64 {
    is_fork(@all, result.get(value), low.get(value), high.get(value))
  }

  spec before = @all
  var answers = Answers { usual: @number(low.usual, high.usual) }
  values = low.listed.keys() + high.listed.keys()
  for done, value in values {
    invariant before.is_prefix_of(@all) and is_fork(@all, answers.usual, low.usual, high.usual)
    invariant every earlier in values[..done] { answers.listed.has(earlier) }
    invariant every listed, answer in answers.listed {
      is_fork(@all, answer, low.get(listed), high.get(listed))
    }

    answers.listed[value] = @number(low.get(value), high.get(value))
  }

  answers
}

fn answer_in_bits(conditions: [Condition], forks: ProofOnly<List<Fork>>) -> Answers {
  require conditions.size <= 64

  claim are_for(result, conditions, forks)

  // A value's bit differs from the usual one just where the condition lists it.
  usual = masks.bitmask_x64(at => at < conditions.size and conditions[at].is_negated)
  var answers = Answers { usual }
  for at, condition in conditions {
    for done, value in condition.values {
      invariant answers.usual == usual and have_noted(answers, conditions, at, done)

      bit = u64(1) << at
      edit answer = answers.listed.get_or_insert(value, usual)
      answer = if condition.is_negated { answer & ~bit } else { answer | bit }
    }
  }

  answers
}

// For a caller that only needs to know which values the conditions can't tell apart.
pub fn of(conditions: Set<Condition>) -> Answers {
  claim tell_apart(result, conditions)

  var forks = Forks.new()
  forks.answer(conditions.keys())
}

// Only values that are alike have the same answer.
pub spec fn tell_apart(answers: Answers, conditions: Set<Condition>) -> Bool {
  every left: u64 {
    every right: u64 {
      answers.get(left) != answers.get(right) or are_alike(conditions, left, right)
    }
  }
}

// Each value's answer says which of the conditions hold for it.
pub spec fn are_for(answers: Answers, conditions: [Condition], forks: [Fork]) -> Bool {
  opaque

  conditions.size <= Size.max_items() and every value: u64 {
    every at, condition in conditions {
      says(forks, answers.get(value), conditions.size, at) == condition.holds_for(value)
    }
  }
}

// Whether one of count conditions holds, going by an answer. It's none if that's no answer to them.
pub spec fn says(forks: [Fork], answer: u64, count: Size, at: Int) -> Bool? {
  decreases count

  if count <= 64 {
    if any bit in count..64 { has_bit(answer, bit) } { return none }
    return has_bit(answer, at)
  }

  fork = try forks.get(answer)
  half = low_half(count)
  if at < half {
    says(forks, fork.low, half, at)
  } else {
    says(forks, fork.high, count - half, at - half)
  }
}

pub spec fn has_zero(forks: [Fork]) -> Bool { is_fork(forks, 0, 0, 0) }
