test "a field starts a new word only if it doesn't fit" {
  fields = pack([1, (1 << 63) - 1, 4, u64.max_value(), 0])
  expect fields.map(field => (field.word, field.unit)) == [(0, 1), (0, 2), (1, 1), (2, 1), (3, 1)]
  expect word_count(fields) == 4
}

expect word_count(pack([])) == 0

test "a field of any width and position holds its largest value without touching its neighbors" {
  for before in 0..64 {
    for spare in 0..64 {
      largest = u64.max_value() >> spare
      [left, field, right] = pack([u64.max_value() >> before, largest, 1]) else panic("three")
      filled = field.insert(0, largest)
      expect field.extract(filled) == largest and field.insert(u64.max_value(), 0) == ~filled
      expect [left, right].all(other => other.word != field.word or other.extract(filled) == 0)
    }
  }
}
