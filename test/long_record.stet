// Checks that restoring takes about as long as recording that many cases, and that a long record of
// overrulings doesn't slow `record_past` or `decide`. An argument sets the record's length.

import json
import precedent { Case, Casebook, Factor, Overruled, Precedent }
import ./support/costs { check_time, size_argument }

const grades: List<Text> = ["deny", "half", "full"]

fn factors() -> List<Factor> { [Factor.higher_is_better("need")] }

fn need(amount: Int) -> Case { Case.new().number("need", amount) }

fn recorded(size: Int) -> Casebook {
  var book = Casebook.new(factors(), grades)
  for at in 0..size { book.record_past("past {at}", need(at), "full") }
  book
}

// One decision overrules all the rest.
fn swept(size: Int) -> Casebook {
  var book = recorded(size)
  book.decide("landmark", need(size), "deny", book.contradicted_by(need(size), "deny"))
  book
}

// Each decision overrules the one before it.
fn reversed_often(size: Int) -> Casebook {
  var book = Casebook.new(factors(), grades)
  for at in 0..size {
    grade = grades[at % grades.size]
    book.decide("decision {at}", need(0), grade, book.contradicted_by(need(0), grade))
  }

  book
}

fn restarted(book: Casebook) -> Casebook {
  precedents = json.decode<List<Precedent>>(json.encode(book.precedents()))
  overruled = json.decode<List<Overruled>>(json.encode(book.overruled()))
  restored = Casebook.restore(factors(), grades, precedents, overruled)
  if restored.precedents() != book.precedents() or restored.overruled() != book.overruled() {
    panic("the restored lists differ")
  }

  restored
}

fn restores_quickly(job: Str, book: Casebook) -> Bool {
  (precedents, overruled) = (book.precedents(), book.overruled())
  check_time(
    "restore, {job}",
    :a_few_times,
    () => {
      _ = Casebook.restore(factors(), grades, precedents, overruled)
    },
    () => { _ = recorded(precedents.size + overruled.size) },
  )
}

// Each round records a case and overrules it, so only a few precedents are ever in force.
fn play_rounds(edit book: Casebook, edit round: Int) {
  for _ in 0..10_000 {
    round += 1
    book.record_past("old {round}", need(-1), "full")
    book.decide("new {round}", need(-1), "deny", overruling: ["old {round}"])
    book.remove(["new {round}"])
  }
}

fn stays_quick(job: Str, take book: Casebook) -> Bool {
  var round = 0, fresh = recorded(0), fresh_round = 0
  check_time(
    "record and decide, {job}",
    :a_few_times,
    () => play_rounds(edit book, edit round),
    () => play_rounds(edit fresh, edit fresh_round),
  )
}

fn main() -> u8 {
  size = size_argument(default: 200_000)
  verdicts = [
    restores_quickly("all in force", recorded(size)),
    restores_quickly("all overruled", reversed_often(size)),
    stays_quick("after many reversals", reversed_often(size)),
    stays_quick("after a sweeping overruling", swept(size)),
    stays_quick("after a restart", restarted(reversed_often(size))),
  ]

  if verdicts.has(false) { 1 } else { 0 }
}
