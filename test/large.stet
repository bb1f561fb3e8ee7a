// Runs every call on a large casebook, checks the answers against each other, and prints the times.
// An argument sets the number of precedents.

import precedent { Case, Casebook, Factor, Precedent, SittingRefusal }
import random { Rng }
import ./support/costs { micros_for, size_argument }

const grades: List<Text> = ["E", "D", "C", "B", "A"]
const tags: List<Text> = ["red", "green", "blue"]

// The partly ranked factor's levels are the cells of a square grid.
const side = 32

fn factors() -> List<Factor> {
  rows = List.filled_by(side, y => List.filled_by(side, x => "{x},{y}"))
  columns = List.filled_by(side, x => List.filled_by(side, y => "{x},{y}"))
  [
    Factor.higher_is_better("need"),
    Factor.lower_is_better("cost"),
    Factor.yes_is_better("urgent"),
    Factor.partly_ranked("cell", rows + columns),
    Factor.more_tags_are_better("colors", tags),
  ]
}

// Returns a case, and its grade by a formula that respects each factor's direction.
fn graded_case(edit rng: Rng) -> (Case, Text) {
  (need, cost, is_urgent) = (rng.below(100), rng.below(100), rng.below(2) == 0)
  (x, y) = (rng.below(side), rng.below(side))
  colors = tags.filter(_ => rng.below(2) == 0)
  case = Case.new()
    .number("need", need)
    .number("cost", cost)
    .flag("urgent", is_urgent)
    .level("cell", "{x},{y}")
    .tags("colors", colors)
  points = need + (99 - cost) + x + y + 10 * colors.size + if is_urgent { 9 } else { 0 }
  (case, grades[points / 60])
}

fn timed<E>(job: Str, is_right: fn() -> Bool fails E) fails E {
  micros = micros_for(() => {
    if not is_right() { panic("{job} gave a wrong answer") }
  })

  Console.print("{job}: {micros / 1000} ms")
}

fn time_sitting(before: Casebook, size: Int) {
  var rng = random.new(2), book = copy before
  decisions = List.filled_by(size, at => {
    (case, grade) = graded_case(edit rng)
    Precedent { id: "sitting {at}", case, grade }
  })

  inflated = decisions.map(each => Precedent { ..each, grade: "A" })
  outside = inflated.filter(each => not book.bounds(each.case).allowed.has(each.grade))
  timed("a sitting of {size}, refused", () => {
    book.enter_sitting(inflated) catch SittingRefusal.outside_bounds(named) {
      return named.map(each => each.id) == outside.map(each => each.id)
    }

    false
  })

  timed("a sitting of {size}, accepted", () => {
    book.enter_sitting(decisions)
    book.precedents() == before.precedents() + decisions
  })
}

fn main() {
  size = size_argument(default: 5000)
  var rng = random.new(1)
  var book = Casebook.new(factors(), grades)
  fresh = List.filled_by(100, _ => graded_case(edit rng))

  timed("record_past, {size} times", () => {
    for at in 0..size {
      (case, grade) = graded_case(edit rng)
      book.record_past("past {at}", case, grade)
    }

    book.precedents().size == size
  })

  timed(
    "bounds, 100 times",
    () => fresh.all(((case, grade)) => book.bounds(case).allowed.has(grade)),
  )
  timed("explain", () => book.explain(fresh[0].0).size == size)
  timed("decide, 100 times", () => {
    for at, (case, grade) in fresh { book.decide("new {at}", case, grade) }
    book.overruled().is_empty()
  })

  time_sitting(book, 40)
  time_sitting(book, size)
  timed("contradictions", () => book.contradictions().is_empty())

  probes = List.filled_by(100, _ => graded_case(edit rng).0)
  allowed = probes.map(case => book.bounds(case).allowed)
  var tidied = copy book
  marked = book.redundant()
  timed("remove_redundant", () => {
    tidied.remove_redundant(marked)
    probes.map(case => tidied.bounds(case).allowed) == allowed
  })

  timed("redundant and remove", () => {
    book.remove(book.redundant())
    probes.map(case => book.bounds(case).allowed) == allowed
  })

  timed("a sweeping overruling", () => {
    weakest = Case.new()
      .number("need", 0)
      .number("cost", 99)
      .flag("urgent", false)
      .level("cell", "0,0")
      .tags("colors", [])
    book.decide("landmark", weakest, "A", overruling: book.contradicted_by(weakest, "A"))
    book.precedents().all(each => each.grade == "A")
  })
}
