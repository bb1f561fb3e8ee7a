// Helpers that suit any casebook. The shared casebooks are in grants.tests and needs.tests.

import json
import precedent { Casebook, Factor, Overruled, Precedent, SetAside }

pub const grades: List<Text> = ["deny", "half", "full"]

pub fn ids_in_force(book: Casebook) -> List<Text> { book.precedents().map(each => copy each.id) }

pub fn overrulings(book: Casebook) -> List<Text> {
  book.overruled().map(entry => "{entry.precedent.id} by {entry.overruled_by}")
}

pub fn summary(report: [SetAside]) -> List<Text> {
  report.map(entry => "{entry.id} {entry.misgrade.name}: {entry.bounds}")
}

// Stores a casebook's two lists as JSON, and restores it from them with the grades above.
pub fn restarted(book: Casebook, factors: [Factor]) -> Casebook {
  precedents = json.decode<List<Precedent>>(json.encode(book.precedents()))
  overruled = json.decode<List<Overruled>>(json.encode(book.overruled()))
  Casebook.restore(factors, grades, precedents, overruled)
}
