import precedent { Casebook }
import ./grants { ids_in_force }
import ./needs { history, need }

// Ann implies both of the others.
fn three_grants() -> Casebook {
  history([("Ann", 1, "full"), ("Bob", 9, "full"), ("Dee", 10, "full")])
}

test "tidying from a list that's out of date loses no bound" {
  var book = three_grants()
  approved = book.redundant()
  expect approved == ["Bob", "Dee"]
  book.decide("Cat", need(5), "deny", overruling: ["Ann"])

  book.remove_redundant(approved)
  expect "{book.bounds(need(9))}" == "at least full (by Bob), at most full"
  expect ids_in_force(book) == ["Bob", "Dee", "Cat"]
}
