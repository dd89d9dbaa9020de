// A fixed number of words, with a hash that's kept up to date in constant time for each change.

pub type HashedWords { pub readonly words: List<u64>, pub readonly hash: u64 }

pub fn HashedWords.new(take words: List<u64>) -> HashedWords {
  hash = hash_of(words)
  HashedWords { words, hash }
}

pub fn HashedWords.put(edit self, at: Size, word: u64) {
  require at < @words.size

  @hash ^= term(at, @words[at]) ^ term(at, word)
  @words[at] = word
}

// The hash from scratch: the XOR of one term for each word.
pub fn hash_of(words: [u64]) -> u64 {
  var hash: u64 = 0
  for at, word in words { hash ^= term(at, word) }
  hash
}

// Salts a word with its position, so that equal words don't cancel out, and mixes it with
// SplitMix64's finalizer. The mix can be undone, so changing one word always changes the hash.
fn term(at: Size, word: u64) -> u64 {
  var bits = word ^ salt(at)
  bits = (bits ^ (bits >> 30)) *% 0xbf58_476d_1ce4_e5b9
  bits = (bits ^ (bits >> 27)) *% 0x94d0_49bb_1331_11eb
  bits ^ (bits >> 31)
}

// Spreads a small number over 64 bits.
pub fn salt(number: Size) -> u64 { (u64(number) + 1) *% 0x9e37_79b9_7f4a_7c15 }
