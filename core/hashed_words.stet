// A fixed number of words, with a hash that's kept up to date in constant time for each change.

pub type HashedWords { pub readonly words: List<u64>, pub readonly hash: u64 }
  claim @hash == xor_of_terms(@words, @words.size)

pub fn HashedWords.new(take words: List<u64>) -> HashedWords {
  claim result.words == old words

  hash = hash_of(words)
  HashedWords { words, hash }
}

pub fn HashedWords.put(edit self, at: Size, word: u64) {
  require at < @words.size

  claim @words.size == old @words.size and @words[at] == word
  claim every other in 0..@words.size { other == at or @words[other] == (old @words)[other] }

  spec before = @words
  @hash ^= term(at, @words[at]) ^ term(at, word)
  @words[at] = word
  proof one_term_changes(before, @words, at, @words.size)
}

// The hash from scratch: the XOR of one term for each word.
pub fn hash_of(words: [u64]) -> u64 {
  claim result == xor_of_terms(words, words.size)

  var hash: u64 = 0
  for at, word in words { hash ^= term(at, word) }

  hash
}

// Salts a word with its position, so that equal words don't cancel out, and mixes it with
// SplitMix64's finalizer. The mix can be undone, so changing one word always changes the hash.
fn term(at: Size, word: u64) -> u64 {
  var bits = word ^ salt(at)
  bits = (bits ^ (bits >> 30)) *% 0xbf58_476d_1ce4_e5b9
  bits = (bits ^ (bits >> 27)) *% 0x94d0_49bb_1331_11eb
  bits ^ (bits >> 31)
}

// Spreads a small number over 64 bits.
pub fn salt(number: Size) -> u64 { (u64(number) + 1) *% 0x9e37_79b9_7f4a_7c15 }

// The hash of the first count words.
spec fn xor_of_terms(words: [u64], count: Int) -> u64 {
  if count <= 0 or count > words.size { return 0 }
  xor_of_terms(words, count - 1) ^ term(count - 1, words[count - 1])
}

proof fn one_term_changes(before: [u64], after: [u64], at: Size, count: Size) {
  require before.size == after.size, at < after.size, count <= after.size
  require every other in 0..after.size { other == at or after[other] == before[other] }

  spec difference = term(at, before[at]) ^ term(at, after[at])

  claim if count <= at { xor_of_terms(after, count) == xor_of_terms(before, count) }
  claim if count > at {
    xor_of_terms(after, count) == xor_of_terms(before, count) ^ difference
  }

  if count == 0 { return }
  last = count - 1
  one_term_changes(before, after, at, last)
  if last == at {
    xor_regroups(xor_of_terms(before, last), term(at, before[at]), term(at, after[at]))
  } else {
    xor_regroups(xor_of_terms(before, last), difference, term(last, before[last]))
  }
}

proof fn xor_regroups(a: u64, b: u64, c: u64) {
  claim (a ^ b) ^ c == (a ^ c) ^ b
  claim (a ^ b) ^ (b ^ c) == a ^ c
}
