// Works out in advance which of a controller's conditions hold for each value, in a form that makes
// it quick to find the ones that tell two values apart.

part proofs/answers

import masks
import ./device { Condition, are_alike }
import ./lookup { Lookup }
import ./span { Span }

// An answer says which of some conditions hold. For up to 64 of them, it has a bit for each. For
// more, it's the number of a fork, which has an answer for each half. If none holds, it's 0.
pub data Fork { low: u64, high: u64 }

const bits_in_answer = 64

pub const none_holds: u64 = 0

// How many of a fork's conditions are in its low half. It's a multiple of 64, so no bit is wasted.
pub fn low_half(count: Size) -> Size {
  claim count <= bits_in_answer or 0 < result < count

  count.ceil_div(2 * bits_in_answer) * bits_in_answer
}

pub type Answers = Lookup<u64>

// Reads the answer to just one condition.
pub fn sole_condition_holds(answer: u64) -> Bool { answer & 1 == 1 }

// Two answers to the conditions in a span. To find where they differ, take its halves for as long
// as it has any, and then pop each until it's empty.
pub data Difference { span: Span, from: u64, to: u64 }

pub fn Difference.is_empty(self) -> Bool { @from == @to }

pub inline fn Difference.halves(self, forks: [Fork]) -> (Difference, Difference)? {
  claim if result is some((low, high)) { @is_split_into(low, high, forks) } else { @is_in_bits() }

  if @span.size() <= bits_in_answer { return none }

  (from, to) = (forks[Int(@from)], forks[Int(@to)])
  middle = @span.start + low_half(@span.size())
  low = Difference { span: Span { ..@span, end: middle }, from: from.low, to: to.low }
  high = Difference { span: Span { ..@span, start: middle }, from: from.high, to: to.high }
  (low, high)
}

// Takes out the first condition that differs. Returns its position, and whether it holds in `to`.
pub inline fn Difference.pop(edit self, forks: ProofOnly<List<Fork>>) -> (Size, Bool) {
  proved require @is_in_bits() and @has_answers(forks) and not @is_empty()

  claim @span == old @span and @to == old @to and @span.has(result.0)
  claim @says_after(forks, result.0) == result.1
  claim (old self).says_before(forks, result.0) == not result.1
  claim every at in @span.start..@span.end {
    @says_before(forks, at)
      == if at == result.0 { result.1 } else { (old self).says_before(forks, at) }
  }

  claim @weight() < (old self).weight()

  bit = masks.first_set_bit(@from ^ @to)
  @from ^= u64(1) << bit
  (@span.start + bit, (@to >> bit) & 1 == 1)
}

// No fork is here twice, so halves that agree have equal answers, and needn't be looked into.
pub type Forks { pub readonly all: List<Fork>, numbers: Map<Fork, u64> }
  claim has_zero(@all)
  claim every fork, number in @numbers { @all.get(Int(number)) == fork }

pub fn Forks.new() -> Forks {
  zero = Fork { low: 0, high: 0 }
  var numbers = Map<Fork, u64>()
  numbers[zero] = 0
  Forks { all: [zero], numbers }
}

fn Forks.number(edit self, low: u64, high: u64) -> u64 {
  claim (old @all).is_prefix_of(@all) and result < @all.size
  claim @all[result] == Fork { low, high }

  fork = Fork { low, high }
  number = @numbers.get_or_insert(fork, u64(@all.size))
  if number == @all.size { @all.push(fork) }
  number
}

pub fn Forks.answer(edit self, conditions: [Condition]) -> Answers {
  decreases conditions.size

  claim (old @all).is_prefix_of(@all) and are_for(result, conditions, @all)

  if conditions.size <= bits_in_answer { return answer_in_bits(conditions, proof_only(@all)) }

  half = low_half(conditions.size)
  low = @answer(conditions[..half])
  spec earlier = @all
  high = @answer(conditions[half..])
  answers = @join(low, high)
  proof stay_right(low, conditions[..half], earlier, @all)
  answers
}

fn Forks.join(edit self, low: Answers, high: Answers) -> Answers {
  claim (old @all).is_prefix_of(@all)
  claim every value: u64 {
    is_fork(@all, result.get(value), low.get(value), high.get(value))
  }

  spec before = @all
  var answers = Answers { usual: @number(low.usual, high.usual) }
  values = low.listed.keys() + high.listed.keys()
  for done, value in values {
    invariant before.is_prefix_of(@all) and is_fork(@all, answers.usual, low.usual, high.usual)
    invariant every earlier in values[..done] { answers.listed.has(earlier) }
    invariant every listed, answer in answers.listed {
      is_fork(@all, answer, low.get(listed), high.get(listed))
    }

    answers.listed[value] = @number(low.get(value), high.get(value))
  }

  answers
}

fn answer_in_bits(conditions: [Condition], forks: ProofOnly<List<Fork>>) -> Answers {
  require conditions.size <= bits_in_answer

  claim are_for(result, conditions, forks)

  // A value's bit differs from the usual one just where the condition lists it.
  usual = masks.bitmask_x64(at => at < conditions.size and conditions[at].is_negated)
  var answers = Answers { usual }
  for at, condition in conditions {
    for done, value in condition.values {
      invariant answers.usual == usual and have_noted(answers, conditions, at, done)

      bit = u64(1) << at
      edit answer = answers.listed.get_or_insert(value, usual)
      answer = if condition.is_negated { answer & ~bit } else { answer | bit }
    }
  }

  answers
}

// For a caller that only needs to know which values the conditions can't tell apart.
pub fn of(conditions: Set<Condition>) -> Answers {
  claim tell_apart(result, conditions)

  var forks = Forks.new()
  forks.answer(conditions.keys())
}

// Only values that are alike have the same answer.
pub spec fn tell_apart(answers: Answers, conditions: Set<Condition>) -> Bool {
  every left: u64 {
    every right: u64 {
      answers.get(left) != answers.get(right) or are_alike(conditions, left, right)
    }
  }
}

// Each value's answer says which of the conditions hold for it.
pub spec fn are_for(answers: Answers, conditions: [Condition], forks: [Fork]) -> Bool {
  opaque

  conditions.size <= Size.max_items() and every value: u64 {
    every at, condition in conditions {
      says(forks, answers.get(value), conditions.size, at) == condition.holds_for(value)
    }
  }
}

// Whether one of count conditions holds, going by an answer. It's none if that's no answer to them.
pub spec fn says(forks: [Fork], answer: u64, count: Size, at: Int) -> Bool? {
  decreases count

  if count <= bits_in_answer {
    if any bit in count..bits_in_answer { has_bit(answer, bit) } { return none }
    return has_bit(answer, at)
  }

  fork = try forks.get(answer)
  half = low_half(count)
  if at < half {
    says(forks, fork.low, half, at)
  } else {
    says(forks, fork.high, count - half, at - half)
  }
}

pub spec fn has_zero(forks: [Fork]) -> Bool { is_fork(forks, 0, 0, 0) }

pub spec fn Difference.says_before(self, forks: [Fork], at: Int) -> Bool? {
  says(forks, @from, @span.size(), at - @span.start)
}

pub spec fn Difference.says_after(self, forks: [Fork], at: Int) -> Bool? {
  says(forks, @to, @span.size(), at - @span.start)
}

// It has some conditions, and both of its numbers are answers to them.
pub spec fn Difference.has_answers(self, forks: [Fork]) -> Bool {
  not @span.is_empty() and every at in @span.start..@span.end {
    @says_before(forks, at) is not none and @says_after(forks, at) is not none
  }
}

pub spec fn Difference.is_in_bits(self) -> Bool { @span.size() <= bits_in_answer }

// Each pop makes this smaller.
pub spec fn Difference.weight(self) -> u64 { @from ^ @to }

// Between them, the halves say just what the whole does.
pub spec fn Difference.is_split_into(
  self,
  low: Difference,
  high: Difference,
  forks: [Fork],
) -> Bool {
  @span.start == low.span.start
    and low.span.start < low.span.end
    and low.span.end == high.span.start
    and high.span.start < high.span.end
    and high.span.end == @span.end
    and every at in @span.start..@span.end {
      half = if at < low.span.end { low } else { high }
      @says_before(forks, at) == half.says_before(forks, at)
        and @says_after(forks, at) == half.says_after(forks, at)
    }
}
