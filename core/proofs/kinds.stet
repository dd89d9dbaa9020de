// Why a value can be replaced by the example of its kind, and why `quiet` can be trusted.

part of kinds

// A controller's largest value, all the conditions on it, and one value of each kind.
pub spec data Sorting { max: u64, conditions: Set<Condition>, examples: List<u64> }

pub spec fn Sorting.is_of_kind(self, value: u64, number: Int) -> Bool {
  0 <= number < @examples.size and are_alike(@conditions, value, @examples[number])
}

// Every value that has a bit in `quiet` is of this kind.
pub spec fn Sorting.is_quiet_for(self, quiet: u64, number: Int) -> Bool {
  every value: u64 {
    if value <= @max and has_bit(quiet, Int(value % 64)) { @is_of_kind(value, number) }
  }
}

// Looking up any value gives its kind.
pub spec fn Kinds.follow(self, sorting: Sorting) -> Bool {
  opaque

  every value: u64 {
    if value <= sorting.max {
      kind = @get(value)
      sorting.is_of_kind(value, kind.number) and sorting.is_quiet_for(kind.quiet, kind.number)
    }
  }
}

// Unless there were too many kinds, these are the right ones, with an example of each.
pub spec fn is_sorting(made: (Kinds, List<u64>)?, max: u64, conditions: Set<Condition>) -> Bool {
  (kinds, examples) = made else return true
  not examples.is_empty() and kinds.follow(Sorting { max, conditions, examples })
}

pub proof fn finds_kind(kinds: Kinds, sorting: Sorting, value: u64, kind: Kind) {
  require kinds.follow(sorting), value <= sorting.max, kinds.get(value) == kind

  claim sorting.is_of_kind(value, kind.number) and sorting.is_quiet_for(kind.quiet, kind.number)
}

proof fn sorts_few_values(few: List<Kind>, sorting: Sorting) {
  require sorting.max < 64, few.size == sorting.max + 1
  require every value, kind in few { sorting.is_of_kind(u64(value), kind.number) }
  require every kind in few {
    every value in 0..few.size {
      not has_bit(kind.quiet, value) or few[value].number == kind.number
    }
  }

  claim Kinds { few }.follow(sorting)
}

// No condition can tell apart the values that none of them names.
proof fn sorts_many_values(many: Lookup<Kind>, found: Answers, sorting: Sorting) {
  require every value: u64 {
    if found.listed.has(value) {
      many.listed.has(value) and not has_bit(many.usual.quiet, Int(value % 64))
    } else {
      sorting.is_of_kind(value, many.usual.number)
    }
  }

  require every value, kind in many.listed {
    sorting.is_of_kind(value, kind.number) and (kind.quiet == 0 or kind == many.usual)
  }

  claim Kinds { many }.follow(sorting)
}
