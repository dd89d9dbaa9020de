// Remembers where recent transitions led, in four bytes each. An answer can be wrong, so the caller
// has to compare it with the table of configurations.

// An entry is a number XORed with some bits of its configuration's hash. Any other hash almost
// always turns it into a huge number, so the smaller of a pair is the one to try.
type Pair { newer: u32, older: u32 }

pub type Guesses { pairs: List<Pair> }

pub fn Guesses.new(slots: Size) -> Guesses {
  Guesses { pairs: List.filled(slots / 2, Pair { newer: 0, older: 0 }) }
}

// Takes the hashes at the two ends of a transition.
pub inline fn Guesses.guess(self, from: u64, to: u64) -> u32 {
  pair = @pairs.get(@position(from, to)) else return u32.max_value()
  min(pair.newer ^ u32.wrap(to), pair.older ^ u32.wrap(to))
}

pub fn Guesses.remember(edit self, from: u64, to: u64, number: u32) {
  edit pair = @pairs.get(@position(from, to)) else return
  pair = Pair { newer: number ^ u32.wrap(to), older: pair.newer }
}

// The rotation tells a transition from its reverse.
fn Guesses.position(self, from: u64, to: u64) -> Int {
  Int((from.rotate_left(1) ^ to).mul_high(u64(@pairs.size)))
}
