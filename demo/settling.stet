// A panel finds that its history contradicts itself, and sets a precedent aside.

import precedent { Case, Casebook, Factor, SettlementRefusal }

fn need(amount: Int) -> Case { Case.new().number("need", amount) }

fn main() {
  var book = Casebook.new([Factor.higher_is_better("need")], ["deny", "half", "full"])
  book.record_past("Ann", need(1), "full")
  book.record_past("Bob", need(3), "deny")
  book.record_past("Cat", need(4), "deny")
  book.record_past("Dee", need(5), "half")
  book.record_past("Eve", need(9), "full")
  Console.print("Before: {book.bounds(need(2))}")

  proposal = book.propose()
  for entry in proposal { Console.print("Proposed: {entry}") }

  // What would it take to keep Ann?
  for entry in book.propose(protecting: ["Ann"]) { Console.print("To keep Ann: {entry}") }

  // The panel's own list isn't enough.
  _ = book.settle("Audit", ["Bob", "Cat"]) catch SettlementRefusal(refusal) {
    Console.print("Refused: {refusal}")
  }

  report = book.settle("Audit", proposal.map(entry => entry.id))
  for entry in report { Console.print("Set aside: {entry.id}") }
  for entry in book.overruled() {
    Console.print("On record: {entry.precedent.id} was overruled by {entry.overruled_by}")
  }

  Console.print("After: {book.bounds(need(2))}")
}
