import ./samples { samples, subset }

test "a set has just the numbers that it was given, however often" {
  given = subset(each(0..64)).repeat(each(1, 2))
  set = TagSet.of(given)
  for sample in samples {
    for n in max(sample - 1, 0)..=sample + 1 { expect set.has(n) == given.has(n) }
  }
}

test "sets are compared by inclusion" {
  mine = subset(each(0..64))
  for choice in 0..64 {
    theirs = subset(choice)
    expect TagSet.of(mine).has_all(TagSet.of(theirs)) == theirs.all(each => mine.has(each))
  }
}

test "numbers are scattered if there are gaps among them, but not if they're only high" {
  (start, step, is_scattered) = each((0, 1, false), (5000, 1, false), (0, 2, false), (0, 3, true))
  var census = Census.new(6000)
  for at in 0..320 { census.add(TagSet.of([start, start + step * at])) }
  expect census.is_scattered() == is_scattered
}
