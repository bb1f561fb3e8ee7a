// A casebook with one factor, which the tests of overruling share.

import precedent { Case, Casebook, Factor }

pub const grades: List<Text> = ["deny", "half", "full"]

pub fn factors() -> List<Factor> { [Factor.higher_is_better("need")] }

pub fn need(amount: Int) -> Case { Case.new().number("need", amount) }

pub fn ann_overruled_by_bob() -> Casebook {
  var book = Casebook.new(factors(), grades)
  book.record_past("Ann", need(1), "full")
  book.decide("Bob", need(5), "deny", overruling: ["Ann"])
  book
}

pub fn overrulings(book: Casebook) -> List<Text> {
  book.overruled().map(entry => "{entry.precedent.id} by {entry.overruled_by}")
}
