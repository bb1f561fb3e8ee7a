// A hardship fund audits its past decisions, and then uses them to grade two new requests.

import precedent { Case, Casebook, Factor, Refusal }

fn request(income: Int, housing: Str, needs: [Text]) -> Case {
  Case.new().number("income", income).level("housing", housing).tags("needs", needs)
}

fn past_decisions() -> Casebook {
  // "Better" means better for the request, and so here it means needier.
  factors = [
    Factor.lower_is_better("income"),
    // The fund won't say whether an unsafe home is worse than owing rent.
    Factor.partly_ranked("housing", [
      ["secure", "unsafe", "homeless"],
      ["secure", "owing rent", "homeless"],
    ]),
    Factor.more_tags_are_better("needs", ["children", "illness"]),
  ]

  var book = Casebook.new(factors, ["nothing", "loan", "half grant", "full grant"])
  book.record_past("Ada", request(2400, "secure", []), "nothing")
  book.record_past("Ben", request(1800, "owing rent", []), "loan")
  book.record_past("Cal", request(1500, "unsafe", ["children"]), "half grant")
  book.record_past("Dee", request(1200, "homeless", ["children"]), "half grant")
  book.record_past("Eve", request(3000, "secure", []), "nothing")
  book.record_past("Fay", request(1700, "owing rent", ["illness"]), "nothing")
  book
}

fn audit(book: Casebook) {
  Console.print("Audit")
  if book.is_consistent() { Console.print("  The precedents are consistent.") }
  for contradiction in book.contradictions() { Console.print("  {contradiction}.") }
  for id in book.redundant() { Console.print("  {id} is redundant.") }
  for entry in book.overruled() {
    Console.print("  {entry.precedent.id} was overruled by {entry.overruled_by}.")
  }
}

fn propose(edit book: Casebook, id: Str, case: Case, grade: Str, overruling: [Text] = []) {
  book.decide(id, case, grade, overruling) catch Refusal(refusal) {
    return Console.print("  Refused '{grade}': {refusal}.")
  }

  Console.print("  Decided '{grade}'.")
}

fn main() {
  var book = past_decisions()
  audit(book)

  gus = request(1500, "owing rent", ["children"])
  Console.print("Gus: {book.bounds(gus)}")
  for comparison in book.explain(gus).first_items(3) { Console.print("  {comparison}") }
  propose(edit book, "Gus", gus, "full grant")
  propose(edit book, "Gus", gus, "half grant")

  hal = request(1750, "owing rent", [])
  Console.print("Hal: {book.bounds(hal)}")
  propose(edit book, "Hal", hal, "loan")
  propose(edit book, "Hal", hal, "loan", overruling: ["Fay"])
  audit(book)
}
