// Sorts a controller's values into kinds. Values that its conditions can't tell apart are of one
// kind.

part proofs/kinds

import ./answers { Answers }
import ./device { Condition, are_alike }
import ./lookup { Lookup }

// A controller with more isn't worth a mask table, and State tests its conditions as it goes.
const max_kinds = 256

// Bit n of `quiet` is set only if every value that leaves n when it's divided by 64 is of this
// kind.
pub data Kind { number: u8, quiet: u64 }

// A controller with up to 64 values has the kind of each in `few`, and any other uses `many`. Most
// controllers are that small, and a list spares their changes from hashing the value. This isn't a
// variant, since testing for its case made draws about 3% slower.
pub data Kinds {
  few: List<Kind> = [],
  many: Lookup<Kind> = Lookup { usual: Kind { number: 0, quiet: 0 } },
}

pub inline fn Kinds.get(self, value: u64) -> Kind {
  if value < @few.size { @few[Int(value)] } else { @many.get(value) }
}

// Also returns one value of each kind, unless there are too many kinds.
pub fn Kinds.new(max: u64, conditions: Set<Condition>) -> (Kinds, List<u64>)? {
  claim is_sorting(result, max, conditions)

  if max < 64 { sort_few(max, conditions) } else { sort_many(proof_only(max), conditions) }
}

// Tries every value, and gives each its own bit of `quiet`.
fn sort_few(max: u64, conditions: Set<Condition>) -> (Kinds, List<u64>)? {
  require max < 64

  claim is_sorting(result, max, conditions)

  values = List.filled_by(Int(max) + 1, value => u64(value))
  (numbers, examples) = try number_kinds(values, answers.of(conditions), proof_only(conditions))
  quiet = quiet_when_sampled(numbers, examples.size)
  few = numbers.map(number => Kind { number, quiet: quiet[number] })
  proof sorts_few_values(few, Sorting { max, conditions, examples })
  (Kinds { few }, examples)
}

// Tries the values that the conditions name, and one more that stands for all the others. Only that
// one's kind has bits in `quiet`.
fn sort_many(max: ProofOnly<u64>, conditions: Set<Condition>) -> (Kinds, List<u64>)? {
  claim is_sorting(result, max, conditions)

  found = answers.of(conditions)
  named = found.listed.keys()
  (numbers, examples) =
    try number_kinds(named + [unnamed_value(found)], found, proof_only(conditions))
  usual = Kind { number: numbers[named.size], quiet: unnamed_bits(named) }
  var many = Lookup { usual }
  for at, value in named {
    many.listed[value] = if numbers[at] == usual.number {
      usual
    } else {
      Kind { number: numbers[at], quiet: 0 }
    }
  }

  proof sorts_many_values(many, found, Sorting { max, conditions, examples })
  (Kinds { many }, examples)
}

fn unnamed_value(found: Answers) -> u64 {
  claim not found.listed.has(result)

  candidates = List.filled_by(found.listed.size + 1, value => u64(value))
  candidates.first_where(value => not found.listed.has(value)) else panic("one is spare")
}

// Returns each sample's kind, and one sample of each kind, unless there are too many kinds.
fn number_kinds(
  samples: [u64],
  found: Answers,
  conditions: ProofOnly<Set<Condition>>,
) -> (List<u8>, List<u64>)? {
  proved require answers.tell_apart(found, conditions)

  claim if result is some((numbers, examples)) {
    numbers.size == samples.size and every at, number in numbers {
      number < examples.size and are_alike(conditions, samples[at], examples[number])
    }
  }

  var number_of = Map<u64, u8>(), numbers = List<u8>(), examples = List<u64>()
  for done, sample in samples {
    invariant numbers.size == done
    invariant every answer, number in number_of {
      number < examples.size and answer == found.get(examples[number])
    }

    answer = found.get(sample)
    if not number_of.has(answer) {
      if examples.size == max_kinds { return none }
      number_of[answer] = u8(examples.size)
      examples.push(sample)
    }

    numbers.push(number_of[answer])
  }

  (numbers, examples)
}

// For each kind, a bit for each of its values, given the kind of every value.
fn quiet_when_sampled(numbers: [u8], kind_count: Size) -> List<u64> {
  require numbers.size <= 64

  claim result.size == kind_count
  claim every number, bits in result {
    every value in 0..numbers.size { not has_bit(bits, value) or numbers[value] == number }
  }

  var quiet = List.filled(kind_count, u64(0))
  for value, number in numbers { quiet[number] |= u64(1) << value }

  quiet
}

// A bit for each remainder that no named value leaves when it's divided by 64.
fn unnamed_bits(named: [u64]) -> u64 {
  claim every value in named { not has_bit(result, Int(value % 64)) }

  var bits: u64 = 0
  for value in named { bits |= u64(1) << Int(value % 64) }

  ~bits
}
