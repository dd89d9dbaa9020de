type Word = u64 where it < 4

// Only four hashes are shared among sixteen rows, so most of them collide.
test "it agrees with a list that's searched from the start" (
  pairs: List<(Word, Word)>,
  hashes: [u64; 4],
) {
  var flat = FlatTable.new(2), seen = List<(Word, Word)>()
  for (first, second) in pairs {
    found = flat.find([first, second], hashes[Int(first)])
    expect found.map(number => Int(number)) == seen.find((first, second))
    if found is none {
      expect flat.add([first, second], hashes[Int(first)]) == seen.size
      seen.push((first, second))
    }
  }
}

test "rows with one hash keep their numbers as the table grows, and as probes wrap around" {
  hash = each(u64(0), u64(1) << 63, u64.max_value())
  var flat = FlatTable.new(1)
  for number in 0..300 {
    expect flat.find([u64(number)], hash) is none
    expect flat.add([u64(number)], hash) == number
  }

  for number in 0..300 {
    expect flat.find([u64(number)], hash) == u32(number) and flat.row(u32(number)) == [u64(number)]
  }
}

// Rows of no words take no memory, so this can start just short of the limit.
test "the last number can be used, and then the table is full" {
  var flat = FlatTable { ..FlatTable.new(0), size: max_rows - 1 }
  expect flat.add([], 0) == 0xffff_fffe and flat.find([], 0) == 0xffff_fffe
  expect flat.add([], 0) fails Full {}
  expect flat.size == max_rows
}
