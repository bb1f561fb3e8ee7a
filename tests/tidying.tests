import precedent { Casebook }
import ./helpers { ids_in_force, overrulings, summary }
import ./needs { ann_against_two, history, need }

// Ann implies both of the others.
fn three_grants() -> Casebook {
  history([("Ann", 1, "full"), ("Bob", 9, "full"), ("Dee", 10, "full")])
}

test "tidying from a list that's out of date loses no bound" {
  var book = three_grants()
  approved = book.redundant()
  expect approved == ["Bob", "Dee"]
  book.decide("Cat", need(5), "deny", overruling: ["Ann"])

  expect book.remove_redundant(approved) fails :not_redundant(["Bob"])
  expect "{book.bounds(need(9))}" == "at least full (by Bob), at most full"
  expect ids_in_force(book) == ["Bob", "Dee", "Cat"]

  // Plain removal is for mistakes, so it may change a bound.
  book.remove_redundant(["Dee"])
  book.remove(["Bob"])
  expect "{book.bounds(need(9))}" == "at least deny, at most full"
}

test "tidying takes an empty list or a repeated id, leaves no record, and frees the ids" {
  var book = three_grants()
  book.remove_redundant([])
  expect book.precedents() == three_grants().precedents()

  book.remove_redundant(["Dee", "Bob", "Dee"])
  expect ids_in_force(book) == ["Ann"] and book.overruled().is_empty()
  expect "{book.bounds(need(9))}" == "at least full (by Ann), at most full"
  expect book.record_past("Bob", need(9), "full") succeeds
}

test "tidying is refused for an id that isn't in force, or else for all that aren't marked" {
  var book = three_grants()
  book.record_past("Eve", need(0), "deny")
  expect book.remove_redundant(["Eve", "Bob", "Ann"]) fails :not_redundant(["Ann", "Eve"])
  expect book.remove_redundant(["Ann", "Zed"]) fails :not_in_force("Zed")
  expect ids_in_force(book) == ["Ann", "Bob", "Dee", "Eve"]
}

test "a decision that overruled another can be tidied away, but its id stays taken" {
  var book = three_grants()
  book.decide("Cat", need(5), "deny", overruling: ["Ann"])
  book.decide("Eve", need(6), "deny")
  book.remove_redundant(["Cat"])
  expect overrulings(book) == ["Ann by Cat"]
  expect book.record_past("Cat", need(5), "deny") fails :taken("Cat")
  expect book.remove_redundant(["Ann"]) fails :not_in_force("Ann")
}

test "tidying keeps each case's grades, but may change its citations and the proposal" {
  var book = ann_against_two()
  expect book.redundant() == ["Bob"]
  expect summary(book.propose()) == ["Ann too_high: at least deny, at most deny (by Bob, Cat)"]
  expect "{book.bounds(need(2))}"
    == "at least full (by Ann), at most deny (by Bob, Cat), so no grade is allowed"

  book.remove_redundant(["Bob"])
  expect "{book.bounds(need(2))}"
    == "at least full (by Ann), at most deny (by Cat), so no grade is allowed"
  expect summary(book.propose()) == ["Cat too_low: at least full (by Ann), at most full"]
  expect summary(book.propose(leaning: :strict))
    == ["Ann too_high: at least deny, at most deny (by Cat)"]
}

test "ids that differ only in case or spacing are different ids" {
  var book = ann_against_two()
  book.record_past("ann", need(1), "full")
  book.record_past("Ann ", need(1), "full")
  expect book.redundant() == ["Bob", "ann", "Ann "]

  expect book.remove(["ANN"]) fails :not_in_force("ANN")
  book.remove(["ann"])
  expect ids_in_force(book) == ["Ann", "Bob", "Cat", "Ann "]
}
