// Which effective words have changed since a mark, including any that have since changed back.

pub type Changes = nothing | one(u32) | two(u32, u32) | many

pub fn Changes.including(self, word: u32) -> Changes {
  match self {
    :nothing => :one(word)
    :one(first) => if word == first { self } else { :two(min(first, word), max(first, word)) }
    :two(first, second) => if word == first or word == second { self } else { :many }
    :many => :many
  }
}

pub spec fn Changes.covers(self, word: Int) -> Bool {
  match self {
    :nothing => false
    :one(first) => word == first
    :two(first, second) => word == first or word == second
    :many => true
  }
}
