import ./hashed_words { salt }

test "with no room, the guess is a number that no configuration has" {
  var guesses = Guesses.new(each(0, 1))
  guesses.remember(salt(0), salt(1), 7)
  expect guesses.guess(salt(0), salt(1)) == u32.max_value()
}

test "two transitions can share a pair, and a third replaces the older" {
  var guesses = Guesses.new(2)
  for to in 1..=3 {
    guesses.remember(salt(0), salt(to), u32(to))
    expect guesses.guess(salt(0), salt(to)) == to
    expect to == 1 or guesses.guess(salt(0), salt(to - 1)) == to - 1
  }

  expect guesses.guess(salt(0), salt(1)) > 1000
}
