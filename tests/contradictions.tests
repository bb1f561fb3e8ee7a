import precedent { Contradiction }
import ./grants { grants, request }

test "like cases with unlike grades are one contradiction" {
  book = grants([("lucky", 5, 5, "full"), ("unlucky", 5, 5, "half")])
  expect book.contradictions() == [Contradiction { stronger: "unlucky", weaker: "lucky" }]
}

test "cases that don't compare can have any grades" {
  expect grants([("needy", 9, 9, "deny"), ("cheap", 1, 1, "full")]).is_consistent()
}

test "a contradiction doesn't block decisions elsewhere" {
  var book = grants([("weak", 4, 6, "full"), ("strong", 6, 4, "deny")])
  book.decide("new", request(9, 9), "loan")
  expect book.contradictions().size == 1
}

test "deciding a case between contradictory precedents settles them" {
  var book = grants([("weak", 4, 6, "full"), ("strong", 6, 4, "deny")])
  expect book.decide("new", request(5, 5), "half") fails :contradicts(["weak", "strong"])
  book.decide("new", request(5, 5), "full", overruling: ["strong"])
  expect book.is_consistent()
}
