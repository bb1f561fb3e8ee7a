// What a caller can have the compiler work out, and keep in a `const`.

import precedent { Case, Casebook, Factor }
import ./helpers { grades }
import ./needs { ann_against_two, need }

const evidence = Factor.partly_ranked("evidence", [["hearsay", "letter"]])

test "a caller can keep a partial ranking in a constant" {
  book = Casebook.new([evidence], grades)
  expect book.bounds(Case.new().level("evidence", "letter")).allowed == grades
}

const precedents = ann_against_two()

test "a caller can keep a casebook in a constant, if no factor is partly ranked" {
  expect precedents.bounds(need(0)).allowed == ["deny"]
}
