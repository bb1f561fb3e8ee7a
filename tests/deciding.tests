import precedent { Case, Casebook, Overruled, Precedent }
import ./grants { grants, request }
import ./helpers { ids_in_force, overrulings }
import ./needs { ann_against_two, need }

// This allows request(5, 5) only "half".
fn allowing_only_half() -> Casebook {
  grants([("weakest", 1, 9, "loan"), ("weak", 2, 8, "half"), ("strong", 9, 1, "half")])
}

test "a decision within the bounds becomes a precedent" {
  var book = allowing_only_half()
  book.decide("new", request(5, 5), "half")
  expect book.bounds(request(6, 5)).lowest.binding == ["weak", "new"]
}

test "a decision outside either bound is refused" {
  var book = allowing_only_half()
  expect book.decide("new", request(5, 5), "loan") fails :contradicts(["weak"])
  expect book.decide("new", request(5, 5), "full") fails :contradicts(["strong"])
  expect book.precedents() == allowing_only_half().precedents()
}

test "overruling only the cited precedent isn't enough, if another stands behind it" {
  var book = allowing_only_half()
  expect book.decide("new", request(5, 5), "deny", overruling: ["weak"]) fails :contradicts([
    "weakest",
  ])
  expect book.precedents() == allowing_only_half().precedents() and book.overruled().is_empty()
}

test "an overruled precedent is kept, but no longer binds" {
  var book = allowing_only_half()
  book.decide("new", request(5, 5), "full", overruling: ["strong", "strong"])
  strong = Precedent { id: "strong", case: request(9, 1), grade: "half" }
  expect book.overruled() == [Overruled { precedent: strong, overruled_by: "new" }]
  expect book.bounds(request(9, 1)).allowed == ["full"]
  expect book.decide("strong", request(9, 1), "full") fails :taken("strong")
}

test "a decision can only overrule what it contradicts" {
  var book = allowing_only_half()
  expect book.decide("new", request(5, 5), "full", ["strong", "weak"]) fails :needless_overruling(
    "weak"
  )
  expect book.decide("new", request(5, 5), "full", ["strnog"]) fails :not_in_force("strnog")
  expect book.decide("weak", request(2, 8), "loan", ["weak"]) fails :taken("weak")
}

test "overruling a decision doesn't revive what it overruled" {
  var book = grants([("first", 5, 5, "half")])
  book.decide("second", request(5, 5), "full", overruling: ["first"])
  book.decide("third", request(5, 5), "deny", overruling: ["second"])
  expect ids_in_force(book) == ["third"]
}

test "precedents that are overruled together are listed as the decision named them" {
  var book = allowing_only_half()
  book.decide("new", request(5, 5), "deny", overruling: ["weak", "weakest"])
  expect book.overruled().map(each => each.precedent.id) == ["weak", "weakest"]
}

test "a decision with several faults is refused for the first of them" {
  var book = ann_against_two()
  expect book.decide("Ann", Case.new(), "most", ["Zed"]) fails :taken("Ann")
  expect book.decide("Dee", Case.new(), "most", ["Zed"]) fails :missing_factor("need")
  expect book.decide("Dee", need(9), "most", ["Zed"]) fails :unknown_grade("most")
  expect book.decide("Dee", need(9), "half", ["Zed"]) fails :not_in_force("Zed")
  expect book.decide("Dee", need(9), "half", ["Bob"]) fails :contradicts(["Ann"])
  expect book.decide("Dee", need(9), "half", ["Bob", "Ann"]) fails :needless_overruling("Bob")

  book.decide("Dee", need(9), "half", ["Ann"])
  expect ids_in_force(book) == ["Bob", "Cat", "Dee"] and overrulings(book) == ["Ann by Dee"]
}
