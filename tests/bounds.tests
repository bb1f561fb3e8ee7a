import precedent { Bound, Case, Casebook, Precedent }
import ./grants { grants, request }

test "with no precedent that compares, every grade is allowed" {
  bounds = grants([("a", 9, 9, "half"), ("b", 1, 1, "loan")]).bounds(request(5, 5))
  expect bounds.allowed == ["deny", "loan", "half", "full"]
  expect "{bounds}" == "at least deny, at most full"
}

test "weaker precedents set the lowest grade, and stronger ones the highest" {
  bounds = grants([("weak", 1, 9, "loan"), ("strong", 9, 1, "half")]).bounds(request(5, 5))
  expect bounds.lowest == Bound { grade: "loan", rank: 1, binding: ["weak"] }
  expect bounds.highest == Bound { grade: "half", rank: 2, binding: ["strong"] }
  expect bounds.allowed == ["loan", "half"]
}

test "a case just like a precedent has to get its grade" {
  bounds = grants([("twin", 5, 5, "half")]).bounds(request(5, 5))
  expect "{bounds}" == "at least half (by twin), at most half (by twin)"
}

test "every precedent that sets a bound is cited, and no looser one" {
  book =
    grants([("a", 1, 9, "loan"), ("c", 5, 8, "half"), ("d", 2, 9, "loan"), ("b", 3, 5, "half")])
  expect book.bounds(request(5, 5)).lowest.binding == ["c", "b"]
}

test "a precedent that rules out no grade isn't cited" {
  bounds = grants([("weak", 1, 9, "deny"), ("strong", 9, 1, "full")]).bounds(request(5, 5))
  expect bounds.lowest.binding.is_empty() and bounds.highest.binding.is_empty()
}

test "between contradictory precedents, no grade is allowed" {
  bounds = grants([("weak", 1, 9, "full"), ("strong", 9, 1, "deny")]).bounds(request(5, 5))
  expect bounds.allowed.is_empty()
  expect "{bounds}" == "at least full (by weak), at most deny (by strong), so no grade is allowed"
}

test "with no factors, all cases are alike" {
  var book = Casebook.new([], ["no", "yes"])
  book.record_past("first", Case.new(), "no")
  expect book.bounds(Case.new()).allowed == ["no"]
}

test "a past case that's rejected isn't recorded" {
  var book = grants([("a", 1, 2, "loan")])
  expect book.record_past("a", request(3, 4), "half") fails :taken("a")
  expect book.record_past("b", request(3, 4), "most") fails :unknown_grade("most")
  expect book.record_past("b", Case.new(), "half") fails :missing_factor("need")
  expect book.precedents() == [Precedent { id: "a", case: request(1, 2), grade: "loan" }]
}
