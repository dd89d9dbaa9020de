type Position = Int where 0 <= it < 4

test "the running hash equals one from scratch" (
  start: [u64; 4],
  changes: List<(Position, u64, u64)>,
) {
  var hashed = HashedWords.new(start[..]), plain = start
  for (at, word, enabled) in changes {
    hashed.put(at, word, enabled)
    plain[at] = word & enabled
    expect hashed.words == plain[..] and hashed.hash() == hash_of(plain)
  }
}

// Callers may have saved hashes, so these come from the package's first version.
expect hash_of([]) == 0
expect hash_of([0]) == 0xe220_a839_7b1d_cdaf
expect hash_of([0, 0]) == 0xe220_a839_7b1d_cdaf ^ 0x6e78_9e6a_a1b9_65f4
expect hash_of([1]) == 0xe4d9_7177_1b65_2c20
expect hash_of([u64.max_value(), 0x0123_4567_89ab_cdef, 1 << 63]) == 0x1c97_74b8_5de9_db37

test "words that are equal or swapped don't cancel out" {
  expect hash_of([5, 5]) != hash_of([6, 6])
  expect hash_of([5, 6]) != hash_of([6, 5])
}

// Tables are indexed by a hash's top bits. Random hashes would fill about 2,590 of these buckets.
test "small fields spread over the top bits, wherever they are in their words" {
  shift = each(0, 13, 29, 58)
  var buckets = Set<u64>()
  for first in 0..64 {
    for second in 0..64 {
      buckets.add(hash_of([u64(first) << shift, u64(second) << shift]) >> 52)
    }
  }

  expect buckets.size > 2500
}
