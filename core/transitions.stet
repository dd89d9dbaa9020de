// A fixed-size cache of where small changes have led before. An entry holds the whole change, so a
// hit is exact without reading the table of configurations.

import ./hashed_words { salt }

// A configuration's number, and the new contents of the only words that may have changed since. If
// just one word has changed, it's given twice.
pub data Transition { from: u32, positions: [u32; 2], words: [u64; 2] }

// A hit earns an entry its full credit, and each rival for its slot takes one away. So a common
// transition isn't pushed out by a few rare ones, but does give way once it falls out of use.
const full_credit = 3

pub data Entry { transition: Transition, to: u32, credit: u8 }

// No configuration has the largest u32 as its number, so this matches nothing.
const vacant = Entry {
  transition: Transition { from: u32.max_value(), positions: [0, 0], words: [0, 0] },
  to: 0,
  credit: 0,
}

pub type Transitions { pub readonly entries: List<Entry> }

pub fn Transitions.new(slots: Size) -> Transitions {
  Transitions { entries: List.filled(slots, vacant) }
}

// Returns the number that a transition led to. The hash is that of the configuration at its end.
pub fn Transitions.follow(edit self, transition: Transition, hash: u64) -> u32? {
  claim if result is some(to) {
    any entry in old @entries { entry.transition == transition and entry.to == to }
  }

  claim @entries.size == old @entries.size and every at, entry in @entries {
    entry.transition == (old @entries)[at].transition and entry.to == (old @entries)[at].to
  }

  claim never allocates

  if @entries.is_empty() { return none }
  edit entry = @entries[slot(transition, hash, @entries.size)]
  if entry.transition != transition { return none }
  entry.credit = full_credit
  entry.to
}

// Remembers a transition, unless its slot has one that's still in credit.
pub fn Transitions.offer(edit self, transition: Transition, hash: u64, to: u32) {
  claim @entries.size == old @entries.size and every at, entry in @entries {
    (entry.transition == transition and entry.to == to)
      or (entry.transition == (old @entries)[at].transition and entry.to == (old @entries)[at].to)
  }

  if @entries.is_empty() { return }
  edit entry = @entries[slot(transition, hash, @entries.size)]

  // A newcomer has some credit, or two that take turns would evict each other before either was
  // hit.
  if entry.credit > 0 { entry.credit -= 1 } else { entry = Entry { transition, to, credit: 1 } }
}

fn slot(transition: Transition, hash: u64, slots: Size) -> Int {
  Int((hash ^ salt(transition.from)).mul_high(u64(slots)))
}
