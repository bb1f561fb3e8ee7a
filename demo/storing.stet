// A casebook is stored as JSON, and restored after a restart.

import json { Json }
import precedent { Case, Casebook, Factor, InvalidId, Overruled, Precedent }

data Stored is Json { precedents: List<Precedent>, overruled: List<Overruled> }

fn need(amount: Int) -> Case { Case.new().number("need", amount) }

fn main() {
  factors = [Factor.higher_is_better("need")]
  grades: List<Text> = ["deny", "half", "full"]

  var book = Casebook.new(factors, grades)
  book.record_past("Ann", need(1), "full")
  book.decide("Bob", need(5), "deny", overruling: ["Ann"])

  // Keep this text in a file or a database.
  text = json.encode(Stored { precedents: book.precedents(), overruled: book.overruled() })

  // After a restart:
  stored = json.decode<Stored>(text)
  var restored = Casebook.restore(factors, grades, stored.precedents, stored.overruled)
  for entry in restored.overruled() {
    Console.print("{entry.precedent.id} was overruled by {entry.overruled_by}")
  }

  Console.print("{restored.bounds(need(3))}")
  restored.record_past("Ann", need(1), "full") catch InvalidId(error) { Console.print("{error}") }
}
