import precedent { Case, Casebook }
import ./grants { grants, request }

test "a precedent between two with its grade is redundant, but they aren't" {
  book = grants([("middle", 5, 5, "half"), ("weak", 1, 9, "half"), ("strong", 9, 1, "half")])
  expect book.redundant() == ["middle"]
}

test "of precedents that are just alike, the oldest is kept" {
  book = grants([("c", 5, 5, "half"), ("b", 5, 5, "half"), ("a", 5, 5, "half")])
  expect book.redundant() == ["b", "a"]
}

test "the best grade needs no ceiling, and the worst no floor" {
  book = grants([
    ("best", 9, 1, "full"),
    ("good", 7, 3, "full"),
    ("worst", 1, 9, "deny"),
    ("bad", 3, 7, "deny"),
  ])
  expect book.redundant() == ["best", "worst"]
}

test "with only one grade, every precedent is redundant" {
  var book = Casebook.new([], ["pass"])
  book.record_past("only", Case.new(), "pass")
  expect book.redundant() == ["only"]
}

test "a redundant precedent binds again when what implied it is overruled" {
  var book = grants([("weak", 1, 9, "full"), ("strong", 9, 1, "full")])
  expect book.redundant() == ["strong"]
  book.decide("middle", request(5, 5), "loan", overruling: ["weak"])
  expect book.redundant().is_empty()
}
