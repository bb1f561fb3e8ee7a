// The record of overrulings, and the ids that it keeps taken.

import ./needs { ann_overruled_by_bob, need, overrulings }

test "a decision that overruled another keeps its id after it's removed" {
  var book = ann_overruled_by_bob()
  book.decide("Cat", need(6), "deny")
  expect book.redundant() == ["Bob"]
  book.remove(["Bob"])

  before = book.precedents()
  expect book.decide("Bob", need(9), "full") fails :taken("Bob")
  expect book.record_past("Bob", need(9), "full") fails :taken("Bob")
  expect book.precedents() == before and overrulings(book) == ["Ann by Bob"]

  // Cat overruled nothing.
  book.remove(["Cat"])
  book.record_past("Cat", need(7), "deny")
}
