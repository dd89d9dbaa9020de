fn setting_word_to(word: u64) -> Transition {
  Transition { from: 0, positions: [0, 0], words: [word, word] }
}

test "a new cache has nothing to follow" {
  var cache = Transitions.new(each(0, 1, 7))
  expect cache.follow(setting_word_to(0), 0) is none
}

test "only the very same transition is followed, even if the hash and the slot match" {
  known = Transition { from: 1, positions: [2, 3], words: [4, 5] }
  var cache = Transitions.new(1)
  cache.offer(known, 0, to: 6)
  other = each(
    Transition { ..known, from: 9 },
    Transition { ..known, positions: [9, 3] },
    Transition { ..known, positions: [2, 9] },
    Transition { ..known, words: [9, 5] },
    Transition { ..known, words: [4, 9] },
  )

  expect cache.follow(other, 0) is none
  expect cache.follow(known, 0) == 6
}

test "a common transition outlasts rare ones, until it falls out of use" {
  var cache = Transitions.new(1)
  cache.offer(setting_word_to(0), 0, to: 0)
  for rare in 1..100 {
    expect cache.follow(setting_word_to(0), 0) == 0
    for rival in 0..3 {
      cache.offer(setting_word_to(u64(rare * 3 + rival)), 0, to: 9)
    }
  }

  cache.offer(setting_word_to(1), 0, to: 1)
  expect cache.follow(setting_word_to(1), 0) == 1
  expect cache.follow(setting_word_to(0), 0) is none
}

test "of two transitions that take turns in a slot, one stays" {
  var cache = Transitions.new(1)
  cache.offer(setting_word_to(1), 0, to: 1)
  cache.offer(setting_word_to(2), 0, to: 2)
  expect cache.follow(setting_word_to(1), 0) == 1
}
