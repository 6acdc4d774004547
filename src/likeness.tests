// Reads some words that match along diagonal 0 alone, and then some that match nowhere.
fn likeness_of(matches: Int, misses: Int) -> Likeness {
  var likeness = Likeness(0)
  for at in 0..matches + misses {
    likeness.add_word(diagonal => at < matches and diagonal == 0)
  }

  likeness
}

test "seven words of twelve may be an echo, but eight of thirteen aren't" {
  expect not likeness_of(7, 5).is_more_than_an_echo()
  expect likeness_of(8, 5).is_more_than_an_echo()
}

test "a likeness holds along a diagonal if a third of its words match there" {
  expect likeness_of(4, 8).holds_along(0)
  expect not likeness_of(4, 9).holds_along(0) and not likeness_of(4, 8).holds_along(1)
}

test "a likeness is hopeless once it's more than twelve misses behind" {
  expect not likeness_of(0, 12).is_hopeless() and likeness_of(0, 13).is_hopeless()
}
