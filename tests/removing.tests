// Tests `remove`, and then tidying with `remove_redundant`. Marking is in redundancy.tests.

import precedent { Casebook }
import ./grants { grants, request }
import ./helpers { grades, ids_in_force, overrulings, summary }
import ./needs { ann_against_two, ann_overruled_by_bob, factors, history, need }

test "a removal is all or nothing, and frees its ids" {
  var book = grants([("a", 5, 5, "half"), ("b", 6, 6, "loan")])
  expect book.remove(["a", "z"]) fails :not_in_force("z")
  expect ids_in_force(book) == ["a", "b"]
  book.remove(["a"])
  book.record_past("a", request(5, 4), "half")
  expect ids_in_force(book) == ["b", "a"] and book.overruled().is_empty()
}

test "ids that differ only in case or spacing are different ids" {
  var book = ann_against_two()
  book.record_past("ann", need(1), "full")
  book.record_past("Ann ", need(1), "full")
  expect book.redundant() == ["Bob", "ann", "Ann "]

  expect book.remove(["ANN"]) fails :not_in_force("ANN")
  book.remove(["ann"])
  expect ids_in_force(book) == ["Ann", "Bob", "Cat", "Ann "]
}

test "removing a decision doesn't revive what it overruled, or free that one's id" {
  var book = grants([("first", 5, 5, "half")])
  book.decide("second", request(5, 5), "full", overruling: ["first"])
  book.remove(["second"])
  expect book.precedents().is_empty()
  expect book.remove(["first"]) fails :not_in_force("first")
  expect book.record_past("first", request(5, 5), "half") fails :taken("first")
}

test "a decision that overruled another keeps its id after it's removed" {
  var book = ann_overruled_by_bob()
  book.decide("Cat", need(6), "deny")
  expect book.redundant() == ["Bob"]
  book.remove(["Bob"])

  before = book.precedents()
  expect book.decide("Bob", need(9), "full") fails :taken("Bob")
  expect book.record_past("Bob", need(9), "full") fails :taken("Bob")
  expect book.precedents() == before and overrulings(book) == ["Ann by Bob"]

  // Cat overruled nothing.
  book.remove(["Cat"])
  book.record_past("Cat", need(7), "deny")
}

test "a precedent that was removed stays out when what implied it is overruled" {
  var book = Casebook.new(factors(), grades)
  book.record_past("Ann", need(1), "full")
  book.record_past("Bob", need(9), "full")
  expect book.redundant() == ["Bob"]
  book.remove(["Bob"])
  book.decide("Cat", need(5), "deny", overruling: ["Ann"])

  bounds = book.bounds(need(9))
  expect bounds.allowed == ["deny", "half", "full"]
  expect bounds.lowest.binding.is_empty() and bounds.highest.binding.is_empty()
  book.record_past("Bob", need(9), "full")
}

// Ann implies both of the others.
fn three_grants() -> Casebook {
  history([("Ann", 1, "full"), ("Bob", 9, "full"), ("Dee", 10, "full")])
}

test "tidying from a list that's out of date loses no bound" {
  var book = three_grants()
  approved = book.redundant()
  expect approved == ["Bob", "Dee"]
  book.decide("Cat", need(5), "deny", overruling: ["Ann"])

  expect book.remove_redundant(approved) fails :not_redundant(["Bob"])
  expect "{book.bounds(need(9))}" == "at least full (by Bob), at most full"
  expect ids_in_force(book) == ["Bob", "Dee", "Cat"]

  // Plain removal is for mistakes, so it may change a bound.
  book.remove_redundant(["Dee"])
  book.remove(["Bob"])
  expect "{book.bounds(need(9))}" == "at least deny, at most full"
}

test "tidying takes an empty list or a repeated id, leaves no record, and frees the ids" {
  var book = three_grants()
  book.remove_redundant([])
  expect book.precedents() == three_grants().precedents()

  book.remove_redundant(["Dee", "Bob", "Dee"])
  expect ids_in_force(book) == ["Ann"] and book.overruled().is_empty()
  expect "{book.bounds(need(9))}" == "at least full (by Ann), at most full"
  expect book.record_past("Bob", need(9), "full") succeeds
}

test "tidying is refused for an id that isn't in force, or else for all that aren't marked" {
  var book = three_grants()
  book.record_past("Eve", need(0), "deny")
  expect book.remove_redundant(["Eve", "Bob", "Ann"]) fails :not_redundant(["Ann", "Eve"])
  expect book.remove_redundant(["Ann", "Zed"]) fails :not_in_force("Zed")
  expect ids_in_force(book) == ["Ann", "Bob", "Dee", "Eve"]
}

test "a decision that overruled another can be tidied away, but its id stays taken" {
  var book = three_grants()
  book.decide("Cat", need(5), "deny", overruling: ["Ann"])
  book.decide("Eve", need(6), "deny")
  book.remove_redundant(["Cat"])
  expect overrulings(book) == ["Ann by Cat"]
  expect book.record_past("Cat", need(5), "deny") fails :taken("Cat")
  expect book.remove_redundant(["Ann"]) fails :not_in_force("Ann")
}

test "tidying keeps each case's grades, but may change its citations and the proposal" {
  var book = ann_against_two()
  expect book.redundant() == ["Bob"]
  expect summary(book.propose()) == ["Ann too_high: at least deny, at most deny (by Bob, Cat)"]
  expect "{book.bounds(need(2))}"
    == "at least full (by Ann), at most deny (by Bob, Cat), so no grade is allowed"

  book.remove_redundant(["Bob"])
  expect "{book.bounds(need(2))}"
    == "at least full (by Ann), at most deny (by Cat), so no grade is allowed"
  expect summary(book.propose()) == ["Cat too_low: at least full (by Ann), at most full"]
  expect summary(book.propose(leaning: :strict))
    == ["Ann too_high: at least deny, at most deny (by Cat)"]
}
