import ./samples { samples, subset }

test "a set is packed unless that takes more than a word for each position" {
  expect Positions.of([0, 127]) is :packed(_)
  expect Positions.of([0, 128]) is :listed(_)
}

test "a set has just the positions that it was given, however often" {
  given = subset(each(0..64)).repeat(each(1, 2))
  set = Positions.of(given)
  for sample in samples {
    for n in sample - 1..=sample + 1 { expect set.has(n) == given.any(each => each == n) }
  }
}
