// A panel's sitting is refused twice, and then entered whole.

import precedent { Case, Casebook, Factor, Precedent, SittingRefusal }

fn need(amount: Int) -> Case { Case.new().number("need", amount) }

fn decision(id: Str, amount: Int, grade: Str) -> Precedent {
  Precedent { id, case: need(amount), grade }
}

fn main() {
  var book = Casebook.new([Factor.higher_is_better("need")], ["deny", "half", "full"])
  book.record_past("Ann", need(2), "deny")
  book.record_past("Bob", need(5), "half")
  book.record_past("Cat", need(8), "full")

  first = [decision("Fay", 9, "half"), decision("Eve", 6, "half"), decision("Dee", 1, "half")]
  book.enter_sitting(first) catch SittingRefusal(refusal) { Console.print("{refusal}") }

  // Either of these would be allowed by itself.
  second = [decision("Dee", 3, "half"), decision("Eve", 4, "deny")]
  book.enter_sitting(second) catch SittingRefusal(refusal) { Console.print("{refusal}") }

  book.enter_sitting([decision("Dee", 6, "half"), decision("Fay", 9, "full")])
  Console.print("{book.bounds(need(7))}")
}
