// The record of overrulings, and the ids that it keeps taken.

import precedent { Casebook }
import ./helpers { grades, overrulings }
import ./needs { ann_overruled_by_bob, factors, need }

test "a decision that overruled another keeps its id after it's removed" {
  var book = ann_overruled_by_bob()
  book.decide("Cat", need(6), "deny")
  expect book.redundant() == ["Bob"]
  book.remove(["Bob"])

  before = book.precedents()
  expect book.decide("Bob", need(9), "full") fails :taken("Bob")
  expect book.record_past("Bob", need(9), "full") fails :taken("Bob")
  expect book.precedents() == before and overrulings(book) == ["Ann by Bob"]

  // Cat overruled nothing.
  book.remove(["Cat"])
  book.record_past("Cat", need(7), "deny")
}

test "a precedent that was removed stays out when what implied it is overruled" {
  var book = Casebook.new(factors(), grades)
  book.record_past("Ann", need(1), "full")
  book.record_past("Bob", need(9), "full")
  expect book.redundant() == ["Bob"]
  book.remove(["Bob"])
  book.decide("Cat", need(5), "deny", overruling: ["Ann"])

  bounds = book.bounds(need(9))
  expect bounds.allowed == ["deny", "half", "full"]
  expect bounds.lowest.binding.is_empty() and bounds.highest.binding.is_empty()
  book.record_past("Bob", need(9), "full")
}
