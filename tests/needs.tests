// A casebook with one factor, which many of the example tests share.

import precedent { Case, Casebook, Factor }
import ./helpers { grades }

pub fn factors() -> List<Factor> { [Factor.higher_is_better("need")] }

pub fn need(amount: Int) -> Case { Case.new().number("need", amount) }

pub fn ann_overruled_by_bob() -> Casebook {
  var book = Casebook.new(factors(), grades)
  book.record_past("Ann", need(1), "full")
  book.decide("Bob", need(5), "deny", overruling: ["Ann"])
  book
}

// Each past case is an id, a need and a grade.
pub fn history(past: [(Str, Int, Str)]) -> Casebook {
  var book = Casebook.new(factors(), grades)
  for (id, amount, grade) in past { book.record_past(id, need(amount), grade) }
  book
}

// Ann contradicts Bob and Cat.
pub fn ann_against_two() -> Casebook {
  history([("Ann", 1, "full"), ("Bob", 3, "deny"), ("Cat", 4, "deny")])
}

// Ann contradicts Bob, Cat and Dee.
pub fn ann_against_three() -> Casebook {
  history([
    ("Ann", 1, "full"),
    ("Bob", 3, "deny"),
    ("Cat", 4, "deny"),
    ("Dee", 5, "half"),
    ("Eve", 9, "full"),
  ])
}
