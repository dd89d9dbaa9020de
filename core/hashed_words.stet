// A fixed number of words, some of whose bits are masked out, with a hash of the rest that's kept
// up to date in constant time for each change.

// 2^64 divided by the golden ratio. Multiplying by it carries each bit of a number into the top
// ones. Callers may have saved hashes, which depend on it.
pub const golden_multiplier: u64 = 0x9e37_79b9_7f4a_7c15

// What an effective word is made from, and its part of the hash.
pub data Cell { stored: u64, enabled: u64, salt: u64, term: u64 }

pub type HashedWords {
  pub readonly cells: List<Cell>,
  pub readonly words: List<u64>,  // The stored bits that are enabled.
  terms: u64,
} where cells.size == words.size
  claim every at, cell in @cells { @words[at] == cell.stored & cell.enabled }
  claim @terms == xor_of_terms(@words, @words.size)
  claim every at, cell in @cells {
    cell.salt == salt(at) and cell.term == term(cell.salt, @words[at])
  }

// Starts with every bit enabled.
pub fn HashedWords.new(take words: List<u64>) -> HashedWords {
  claim result.words == old words
  claim every at, cell in result.cells {
    cell.stored == (old words)[at] and cell.enabled == u64.max_value()
  }

  cells = List.filled_by(words.size, at => Cell {
    stored: words[at],
    enabled: u64.max_value(),
    salt: salt(at),
    term: term(salt(at), words[at]),
  })

  terms = terms_of(words)
  HashedWords { cells, words, terms }
}

pub fn HashedWords.hash(self) -> u64 { finish(@terms) }

// Replaces a word's stored bits and its enabled ones, and hashes it just once.
pub inline fn HashedWords.put(edit self, at: Size, stored: u64, enabled: u64) {
  require at < @cells.size

  claim @is_edit_of(old self, at, stored, enabled)

  @write(at, stored, enabled)
}

// Replaces just the stored bits, as most changes do. `put` would cost each of those one more
// instruction, to write back the enabled bits that are already there.
pub inline fn HashedWords.store(edit self, at: Size, stored: u64) {
  require at < @cells.size

  claim @is_edit_of(old self, at, stored, (old @cells)[at].enabled)

  @write(at, stored, none)
}

// The body of both, which is inlined so that `enabled` is never tested at run time. `put` can't set
// the enabled bits and then call `store`, since the type's claims have to hold at every call.
//
// It doesn't test whether the word has changed, which is harder to predict than to hash it again.
inline fn HashedWords.write(edit self, at: Size, stored: u64, enabled: u64?) {
  require at < @cells.size

  claim @is_edit_of(old self, at, stored, enabled else (old @cells)[at].enabled)

  spec before = @words
  edit cell = @cells[at]
  if enabled is some(bits) { cell.enabled = bits }
  cell.stored = stored
  word = stored & cell.enabled
  @words[at] = word
  latest = term(cell.salt, word)
  @terms ^= cell.term
  @terms ^= latest
  cell.term = latest
  proof one_term_changes(before, @words, at, @words.size)
}

// Enables those of these bits that were disabled, and disables the others.
pub inline fn HashedWords.toggle(edit self, at: Size, bits: u64) {
  claim at < @cells.size
  claim @is_edit_of(old self, at, (old @cells)[at].stored, (old @cells)[at].enabled ^ bits)

  cell = @cells[at]
  @put(at, cell.stored, cell.enabled ^ bits)
}

// The hash from scratch: the XOR of one term for each word.
pub fn hash_of(words: [u64]) -> u64 { finish(terms_of(words)) }

fn terms_of(words: [u64]) -> u64 {
  claim result == xor_of_terms(words, words.size)

  var terms: u64 = 0
  for at, word in words { terms ^= term(salt(at), word) }

  terms
}

// Salts a word with its position, so that equal words don't cancel out, and mixes it with
// SplitMix64's finalizer. The mix can be undone, so changing one word always changes the hash.
fn term(salted_by: u64, word: u64) -> u64 {
  var bits = word ^ salted_by
  bits = (bits ^ (bits >> 30)) *% 0xbf58_476d_1ce4_e5b9
  (bits ^ (bits >> 27)) *% 0x94d0_49bb_1331_11eb
}

// The finalizer's last step. Taking it once for the XOR of the terms is the same as taking it for
// each.
fn finish(terms: u64) -> u64 { terms ^ (terms >> 31) }

// Spreads a small number over 64 bits.
pub fn salt(number: Size) -> u64 { (u64(number) + 1) *% golden_multiplier }

pub spec fn HashedWords.stored(self) -> [u64] { @cells.map(cell => cell.stored) }

pub spec fn HashedWords.enabled(self) -> [u64] { @cells.map(cell => cell.enabled) }

// One word has been given these bits, and the others are as they were.
pub spec fn HashedWords.is_edit_of(
  self,
  before: HashedWords,
  at: Int,
  stored: u64,
  enabled: u64,
) -> Bool {
  @cells.size == before.cells.size
    and 0 <= at < @cells.size
    and @cells[at].stored == stored
    and @cells[at].enabled == enabled
    and @words[at] == stored & enabled
    and every other in 0..@cells.size {
      other == at or (@cells[other] == before.cells[other] and @words[other] == before.words[other])
    }
}

// The terms of the first count words.
spec fn xor_of_terms(words: [u64], count: Size) -> u64 {
  if count == 0 or count > words.size { return 0 }
  xor_of_terms(words, count - 1) ^ term(salt(count - 1), words[count - 1])
}

proof fn one_term_changes(before: [u64], after: [u64], at: Size, count: Size) {
  require before.size == after.size, at < after.size, count <= after.size
  require every other in 0..after.size { other == at or after[other] == before[other] }

  spec difference = term(salt(at), before[at]) ^ term(salt(at), after[at])

  claim if count <= at { xor_of_terms(after, count) == xor_of_terms(before, count) }
  claim if count > at {
    xor_of_terms(after, count) == xor_of_terms(before, count) ^ difference
  }

  if count == 0 { return }
  last = count - 1
  one_term_changes(before, after, at, last)
  if last == at {
    xor_regroups(xor_of_terms(before, last), term(salt(at), before[at]), term(salt(at), after[at]))
  } else {
    xor_regroups(xor_of_terms(before, last), difference, term(salt(last), before[last]))
  }
}

proof fn xor_regroups(a: u64, b: u64, c: u64) {
  claim (a ^ b) ^ c == (a ^ c) ^ b
  claim (a ^ b) ^ (b ^ c) == a ^ c
}
