import json
import precedent { Case, Casebook, Contradiction, OutOfBounds, Precedent }
import ./helpers { ids_in_force, overrulings, restarted }
import ./needs { factors, history, need }

fn opening() -> Casebook {
  history([("Ann", 2, "deny"), ("Bob", 5, "half"), ("Cat", 8, "full")])
}

// Each decision is an id, a need and a grade.
fn sitting(decisions: [(Str, Int, Str)]) -> List<Precedent> {
  decisions.map(((id, amount, grade)) => Precedent { id, case: need(amount), grade })
}

fn dee_eve_and_fay() -> List<Precedent> {
  sitting([("Dee", 6, "half"), ("Eve", 1, "deny"), ("Fay", 9, "full")])
}

// Returns the sentence that a sitting is refused with, and expects nothing to have changed.
fn refusal_of(before: Casebook, decisions: [Precedent]) -> Text {
  var book = copy before
  book.enter_sitting(decisions) catch reason {
    expect book.precedents() == before.precedents() and book.overruled() == before.overruled()
    return "{reason}"
  }

  "accepted"
}

test "a sitting's decisions become the newest precedents, in the list's order" {
  var book = opening()
  book.enter_sitting(dee_eve_and_fay())
  expect book.precedents() == opening().precedents() + dee_eve_and_fay()
  expect book.overruled().is_empty()
  expect "{book.bounds(need(7))}" == "at least half (by Bob, Dee), at most full"

  book = opening()
  book.enter_sitting(dee_eve_and_fay().reversed())
  expect ids_in_force(book) == ["Ann", "Bob", "Cat", "Fay", "Eve", "Dee"]
}

test "a refusal names every decision that's outside the bounds, in the list's order" {
  var book = opening()
  decisions = sitting([("Fay", 9, "half"), ("Eve", 6, "half"), ("Dee", 1, "half")])
  expect book.enter_sitting(decisions) fails :outside_bounds([
    OutOfBounds { id: "Fay", contradicts: ["Cat"] },
    OutOfBounds { id: "Dee", contradicts: ["Ann"] },
  ])

  expect refusal_of(book, decisions)
    == "the sitting goes outside the bounds: 'Fay' contradicts 'Cat'; 'Dee' contradicts 'Ann'"
  expect book.precedents() == opening().precedents()

  book.enter_sitting(sitting([("Eve", 6, "half")]))
  expect ids_in_force(book) == ["Ann", "Bob", "Cat", "Eve"]
}

test "a refusal names all that a decision contradicts, oldest first" {
  expect refusal_of(opening(), sitting([("Hal", 1, "deny"), ("Gus", 9, "deny")]))
    == "the sitting goes outside the bounds: 'Gus' contradicts 'Bob', 'Cat'"
}

test "a faulty entry is refused before any bounds are looked at" {
  no_need = Precedent { id: "Eve", case: Case.new(), grade: "half" }
  (decisions, sentence) = each(
    (sitting([("Dee", 6, "half"), ("Bob", 6, "half")]), "there is already a case 'Bob'"),
    (sitting([("Dee", 6, "half"), ("Dee", 7, "half")]), "the precedent 'Dee' is listed twice"),
    (sitting([("Dee", 6, "half"), ("Dee", 6, "half")]), "the precedent 'Dee' is listed twice"),
    (
      sitting([("Dee", 6, "half"), ("Eve", 6, "most")]),
      "the precedent 'Eve' doesn't fit the setup: there is no grade 'most'",
    ),
    (
      sitting([("Dee", 1, "half")]) + [no_need],
      "the precedent 'Eve' doesn't fit the setup: the case has no value for the factor 'need'",
    ),
  )

  expect refusal_of(opening(), decisions) == sentence
}

test "a sitting can't use an id that the record of overrulings mentions" {
  var book = opening()
  book.decide("Dee", need(9), "half", overruling: ["Cat"])
  book.remove(["Dee"])
  expect book.enter_sitting(sitting([("Cat", 8, "half")])) fails :taken("Cat")
  expect book.enter_sitting(sitting([("Dee", 9, "half")])) fails :taken("Dee")

  book.enter_sitting(sitting([("Eve", 9, "half")]))
  expect ids_in_force(book) == ["Ann", "Bob", "Eve"] and overrulings(book) == ["Cat by Dee"]
}

test "a contradiction in the history only stops the decisions that it binds" {
  var book = opening()
  book.record_past("Dee", need(7), "deny")
  before = book.precedents()
  book.enter_sitting([])
  expect book.precedents() == before and book.overruled().is_empty()
  expect refusal_of(book, sitting([("Gus", 6, "half")]))
    == "the sitting goes outside the bounds: 'Gus' contradicts 'Dee'"

  book.enter_sitting(sitting([("Eve", 9, "full"), ("Fay", 1, "deny")]))
  expect ids_in_force(book) == ["Ann", "Bob", "Cat", "Dee", "Eve", "Fay"]
}

test "a sitting's decisions are stored, restored and overruled like any others" {
  var original = opening()
  original.enter_sitting(json.decode<List<Precedent>>(json.encode(dee_eve_and_fay())))

  var book = restarted(original, factors())
  book.decide("Gus", need(10), "half", overruling: ["Cat", "Fay"])
  expect overrulings(book) == ["Cat by Gus", "Fay by Gus"]
}

test "decisions that are each within the bounds can't contradict each other, in either order" {
  // Eve's case is just like Dee's, or stronger.
  decisions = sitting([("Dee", 3, "half"), ("Eve", each(3, 4), "deny")])
  for decision in decisions { expect refusal_of(opening(), [decision]) == "accepted" }

  var book = opening()
  expect book.enter_sitting(each(decisions, decisions.reversed())) fails :contradicts_itself([
    Contradiction { stronger: "Eve", weaker: "Dee" },
  ])
  expect book.precedents() == opening().precedents()
}

test "every pair that contradicts itself is named, once all are within the bounds" {
  decisions =
    sitting([("Gus", 7, "half"), ("Dee", 3, "half"), ("Eve", 4, "deny"), ("Fay", 6, "full")])
  expect refusal_of(opening(), decisions)
    == "the sitting contradicts itself: Gus is at least as strong as Fay, but got a lower grade; Eve is at least as strong as Dee, but got a lower grade"

  // Hal contradicts Dee, Fay and Gus too, but they aren't precedents.
  expect refusal_of(opening(), decisions + sitting([("Hal", 9, "deny")]))
    == "the sitting goes outside the bounds: 'Hal' contradicts 'Bob', 'Cat'"
}
