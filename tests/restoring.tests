import json
import precedent { Case, Casebook, Contradiction, Factor, InvalidEntry, Overruled, Precedent }
import ./helpers { grades, overrulings, restarted }
import ./needs { ann_against_two, ann_overruled_by_bob, factors, need }

fn past(id: Str, amount: Int, grade: Str) -> Precedent {
  Precedent { id, case: need(amount), grade }
}

fn by_bob(precedent: Precedent) -> Overruled { Overruled { precedent, overruled_by: "Bob" } }

fn restore(precedents: [Precedent], overruled: [Overruled]) -> Casebook {
  Casebook.restore(factors(), grades, precedents, overruled)
}

test "an overruled precedent can't be imported again after a restart" {
  var book = restarted(ann_overruled_by_bob(), factors())
  expect book.precedents() == [past("Bob", 5, "deny")]
  expect book.overruled() == [by_bob(past("Ann", 1, "full"))]
  expect book.record_past("Ann", need(1), "full") fails :taken("Ann")
  expect book.bounds(need(3)).allowed == ["deny"]
  expect book.bounds(need(3)).highest.binding == ["Bob"]
}

test "the record of overrulings grows across restarts" {
  var book = restarted(ann_overruled_by_bob(), factors())
  book.decide("Cat", need(4), "half", overruling: ["Bob"])
  book = restarted(book, factors())
  expect book.precedents() == [past("Cat", 4, "half")]
  expect overrulings(book) == ["Ann by Bob", "Bob by Cat"]
  expect "{book.bounds(need(9))}" == "at least half (by Cat), at most full"
}

test "a removed decision that overruled another keeps its id across a restart" {
  var book = ann_overruled_by_bob()
  book.decide("Cat", need(6), "deny")
  book.remove(["Bob"])
  book.remove(["Cat"])
  book.record_past("Cat", need(7), "deny")

  book = restarted(book, factors())
  expect book.precedents() == [past("Cat", 7, "deny")] and overrulings(book) == ["Ann by Bob"]
  expect book.decide("Bob", need(9), "full") fails :taken("Bob")
  expect book.remove(["Bob"]) fails :not_in_force("Bob")
  book.decide("Dee", need(9), "full")
}

test "precedents that contradict each other are restored" {
  book = restore([past("Dee", 2, "full"), past("Eve", 8, "deny")], [])
  expect book.contradictions() == [Contradiction { stronger: "Eve", weaker: "Dee" }]
}

test "two empty lists give an empty casebook" {
  book = restore([], [])
  expect book.precedents().is_empty() and book.overruled().is_empty()
}

test "a bad setup is refused" {
  expect Casebook.restore(factors(), [], [], []) fails :no_grades
  expect Casebook.restore(factors() + factors(), grades, [], []) fails :repeated_factor("need")
}

test "an id that comes twice is refused, in one list or across both" {
  (ann, bob) = (past("Ann", 1, "full"), past("Bob", 5, "deny"))
  expect restore([bob, ann], [by_bob(ann)]) fails :repeated_id("Ann")
  expect restore([bob], [by_bob(ann), by_bob(ann)]) fails :repeated_id("Ann")
  expect restore([bob, bob], [by_bob(ann)]) fails :repeated_id("Bob")
}

test "a case or a grade that doesn't fit is refused, in either list" {
  (ann, bob) = (past("Ann", 1, "full"), past("Bob", 5, "deny"))
  expect restore([bob], [by_bob(Precedent { ..ann, grade: "loan" })]) fails :does_not_fit(
    "Ann",
    :unknown_grade("loan"),
  )
  expect restore([bob], [by_bob(Precedent { ..ann, case: Case.new() })]) fails :does_not_fit(
    "Ann",
    :missing_factor("need"),
  )
  expect restore([Precedent { ..bob, grade: "loan" }], [by_bob(ann)]) fails :does_not_fit(
    "Bob",
    :unknown_grade("loan"),
  )
  expect restore([Precedent { ..bob, case: Case.new() }], [by_bob(ann)]) fails :does_not_fit(
    "Bob",
    :missing_factor("need"),
  )
}

test "lists in which an overruling decision's id was reused still load" {
  precedents = `[{"id":"Cat","case":{"values":{"need":{"number":6}}},"grade":"deny"},`
    + `{"id":"Bob","case":{"values":{"need":{"number":9}}},"grade":"full"}]`
  overruled = `[{"precedent":{"id":"Ann","case":{"values":{"need":{"number":1}}},"grade":"full"},`
    + `"overruled_by":"Bob"}]`

  var book =
    restore(json.decode<List<Precedent>>(precedents), json.decode<List<Overruled>>(overruled))
  expect json.encode(book.precedents()) == precedents and json.encode(book.overruled()) == overruled
  expect book.bounds(need(9)).allowed == ["full"] and book.bounds(need(9)).lowest.binding == ["Bob"]
  book.remove(["Bob"])
  expect book.record_past("Bob", need(9), "full") fails :taken("Bob")
}

test "any `overruled_by` is taken as given, and keeps that id taken" {
  overruled_by = each("Ann", "Bob", "Cat", "nobody", "")
  overruled = [
    Overruled { precedent: past("Cat", 2, "half"), overruled_by },
    Overruled { precedent: past("Ann", 1, "full"), overruled_by },
  ]

  var book = restore([past("Bob", 5, "deny")], overruled)
  expect book.overruled() == overruled
  expect book.record_past(overruled_by, need(1), "deny") fails :taken(overruled_by)
}

test "a factor whose direction has changed is taken as given" {
  stored = ann_against_two()
  reversed = [Factor.lower_is_better("need")]
  book = Casebook.restore(reversed, grades, stored.precedents(), stored.overruled())
  expect book.contradictions().is_empty()
  expect "{book.bounds(need(0))}" == "at least full (by Ann), at most full"
  expect "{book.bounds(need(2))}" == "at least deny, at most full"
  expect "{book.bounds(need(9))}" == "at least deny, at most deny (by Bob, Cat)"
}

fn papers(tags: [Text]) -> Case { Case.new().tags("papers", tags) }

fn restore_declaring(tags: [Text], book: Casebook) -> Casebook {
  factor = Factor.more_tags_are_better("papers", tags)
  Casebook.restore([factor], grades, book.precedents(), book.overruled())
}

test "an overruled case's tag has to stay declared, but a removed case's needn't" {
  factor = Factor.more_tags_are_better("papers", ["letter", "photo", "deed"])
  var book = Casebook.new([factor], grades)
  book.record_past("Ann", papers(["letter", "photo"]), "deny")
  book.record_past("Cat", papers(["deed"]), "half")
  book.decide("Bob", papers(["letter"]), "full", overruling: ["Ann"])
  book.remove(["Cat"])

  var refusal = ""
  _ = restore_declaring(["letter", "deed"], book) catch InvalidEntry(reason) {
    refusal = "{reason}"
  }

  expect refusal
    == "the precedent 'Ann' doesn't fit the setup: the factor 'papers' has no tag 'photo'"

  restored = restore_declaring(["photo", "letter"], book)
  expect "{restored.bounds(papers(["photo", "letter"]))}" == "at least full (by Bob), at most full"
}
