// Why a value can be replaced by the example of its kind, and why `quiet` can be trusted.

part of mask_tables

// A controller's largest value, all the conditions on it, and one value of each kind.
pub spec data Sorting { max: u64, conditions: Set<Condition>, examples: List<u64> }

pub spec fn Sorting.is_of_kind(self, value: u64, number: Int) -> Bool {
  0 <= number < @examples.size and are_alike(@conditions, value, @examples[number])
}

// Every value that has a bit in `quiet` is of this kind.
pub spec fn Sorting.is_quiet_for(self, quiet: u64, number: Int) -> Bool {
  every value: u64 {
    if value <= @max and has_bit(quiet, Int(value % 64)) { @is_of_kind(value, number) }
  }
}

spec fn kind_for(positions: Map<u64, Size>, kinds: [Kind], value: u64, max: u64) -> Kind? {
  kinds.get(if max < 64 { Int(value) } else { positions.get(value) else kinds.size - 1 })
}

pub spec fn Control.has_kind(self, value: u64, max: u64, kind: Kind) -> Bool {
  kind_for(@positions, @kinds, value, max) == kind
}

// Looking up any value gives its kind.
pub spec fn sorts_values(positions: Map<u64, Size>, kinds: [Kind], sorting: Sorting) -> Bool {
  opaque

  (every kind in kinds { sorting.is_quiet_for(kind.quiet, kind.number) }) and every value: u64 {
    if value <= sorting.max {
      kind_for(positions, kinds, value, sorting.max) is some(kind)
        and sorting.is_of_kind(value, kind.number)
    }
  }
}

pub proof fn finds_kind(control: Control, sorting: Sorting, value: u64, kind: Kind) {
  require sorts_values(control.positions, control.kinds, sorting), value <= sorting.max
  require control.has_kind(value, sorting.max, kind)

  claim sorting.is_of_kind(value, kind.number) and sorting.is_quiet_for(kind.quiet, kind.number)
}

proof fn sorts_few_values(positions: Map<u64, Size>, kinds: [Kind], sorting: Sorting) {
  require sorting.max < 64, kinds.size == sorting.max + 1
  require every value, kind in kinds { sorting.is_of_kind(u64(value), kind.number) }
  require every kind in kinds {
    every value in 0..kinds.size {
      not has_bit(kind.quiet, value) or kinds[value].number == kind.number
    }
  }

  claim sorts_values(positions, kinds, sorting)
}

// No condition can tell apart the values that none of them names.
proof fn sorts_many_values(
  found: Answers,
  samples: [u64],
  positions: Map<u64, Size>,
  kinds: [Kind],
  sorting: Sorting,
) {
  spec named = found.listed.keys()

  require sorting.max >= 64, kinds.size == samples.size, samples.size == named.size + 1
  require found.tell_apart(sorting.conditions), not named.has(samples[named.size])
  require every value in named { positions.has(value) }
  require every value, at in positions { samples.get(at) == value }
  require every at, kind in kinds { sorting.is_of_kind(samples[at], kind.number) }
  require every kind in kinds {
    kind.quiet == 0
      or (kind.number == kinds[named.size].number
        and every value in named { not has_bit(kind.quiet, Int(value % 64)) })
  }

  claim sorts_values(positions, kinds, sorting)
}
