import ./device { Setting }

// tests/limits.tests aims at the maximum of 64.
test "a value is quiet only for the kind that it belongs to" {
  max = each(u64(5), u64(63), u64(64), u64(200))
  setting = Setting { index: 0 }
  conditions = [setting.is_one_of([1, max]), setting.is_none_of([0, 1, max / 2])]
  (kinds, _) = Kinds.new(max, Set.of(conditions)) else panic("few values are named")
  expect kinds.few.is_empty() == (max >= 64)
  for before in 0..=Int(max) {
    kind = kinds.get(u64(before))
    for after in 0..=Int(max) {
      is_alike = conditions.all(test => test.holds_for(u64(before)) == test.holds_for(u64(after)))
      expect (kinds.get(u64(after)).number == kind.number) == is_alike
      expect is_alike or (kind.quiet >> (after % 64)) & 1 == 0
    }
  }
}
