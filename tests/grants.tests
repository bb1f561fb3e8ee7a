// A casebook with two factors, for the example tests in which some cases can't be compared.

import precedent { Case, Casebook, Factor }

pub fn request(need: Int, cost: Int) -> Case {
  Case.new().number("need", need).number("cost", cost)
}

// Each past case is an id, a need, a cost and a grade.
pub fn grants(past: [(Str, Int, Int, Str)]) -> Casebook {
  factors = [Factor.higher_is_better("need"), Factor.lower_is_better("cost")]
  var book = Casebook.new(factors, ["deny", "loan", "half", "full"])
  for (id, need, cost, grade) in past { book.record_past(id, request(need, cost), grade) }
  book
}
