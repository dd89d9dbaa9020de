import random

// The tree gains a level after 63, 4,032 and 258,048 numbers.
test "it agrees with a set that's searched for its smallest number" (seed: u32) {
  limit = each(1, 63, 64, 4032, 4033, 258_048, 258_049)
  var rng = random.new(seed), list = Worklist.new(limit), model = Set<Int>()
  for step in 0..200 {
    if step < 100 and rng.chance(0.7) {
      number = [0, limit - 1, rng.below(limit), rng.below(min(limit, 200))][rng.below(4)]
      list.add(number)
      model.add(number)
    } else {
      smallest = model.keys().min()
      expect list.pop() == smallest
      if smallest is some(number) { _ = model.swap_remove(number) }
    }
  }

  expect list.pop() is none
}

test "clearing forgets every number" {
  var list = Worklist.new(5000)
  list.add_all([0, 70, 4999])
  list.clear()
  list.add(71)
  expect list.pop() == 71 and list.pop() is none
}

test "a list with no room is empty" {
  var list = Worklist.new(0)
  expect list.pop() is none
}
