import precedent { Contradiction, InvalidId, Leaning, Overruled, Precedent }
import ./helpers { ids_in_force, overrulings, restarted, summary }
import ./needs { ann_against_three, ann_against_two, ann_overruled_by_bob, factors, need }

test "a settlement overrules what it names, and reports on it" {
  var book = ann_against_three()
  report = book.settle("Audit", ["Ann"])
  expect report.map(entry => "{entry}") == [
    "Ann got full, which is too high: the precedents that stay allow at least deny, at most deny (by Bob, Cat)",
  ]

  expect ids_in_force(book) == ["Bob", "Cat", "Dee", "Eve"] and book.is_consistent()
  ann = Precedent { id: "Ann", case: need(1), grade: "full" }
  expect book.overruled() == [Overruled { precedent: ann, overruled_by: "Audit" }]
  expect book.bounds(need(2)).allowed == ["deny"]
}

test "a settlement that's refused gives a true reason, and changes nothing" {
  var book = ann_against_three()
  expect book.settle("Audit", ["Bob", "Cat"]) fails :leaves_contradiction(Contradiction {
    stronger: "Dee",
    weaker: "Ann",
  })

  expect book.settle("Audit", ["Ann", "Bob"]) fails :needless_setting_aside("Bob")
  expect book.settle("Audit", ["Ann", "Eve"]) fails :needless_setting_aside("Eve")
  expect book.settle("Audit", ["Ann", "Zed"]) fails :not_in_force("Zed")
  expect book.settle("Audit", []) fails :leaves_contradiction(Contradiction {
    stronger: "Bob",
    weaker: "Ann",
  })

  expect book.settle("Eve", ["Ann"]) fails :taken("Eve")
  expect book.settle("Ann", ["Ann"]) fails :taken("Ann")

  expect book.precedents() == ann_against_three().precedents() and book.overruled().is_empty()
  expect book.settle("Audit", ["Ann"]).size == 1
}

test "a list needn't be smallest, and is recorded as it's named but reported oldest first" {
  var book = ann_against_three()
  expect summary(book.settle("Audit", ["Dee", "Bob", "Cat", "Bob"])) == [
    "Bob too_low: at least full (by Ann), at most full",
    "Cat too_low: at least full (by Ann), at most full",
    "Dee too_low: at least full (by Ann), at most full",
  ]

  expect overrulings(book) == ["Dee by Audit", "Bob by Audit", "Cat by Audit"]
  expect ids_in_force(book) == ["Ann", "Eve"]
}

test "a settlement's ids stay taken after a restore, unless it set nothing aside" {
  var settled = ann_against_three()
  _ = settled.settle("Audit", ["Ann"])
  var book = if each(false, true) { restarted(settled, factors()) } else { copy settled }
  for id in ["Audit", "Ann"] {
    expect book.record_past(id, need(9), "full") fails :taken(id)
    expect book.decide(id, need(9), "full") fails :taken(id)
    expect book.settle(id, []) fails :taken(id)
  }

  expect book.remove(["Audit"]) fails :not_in_force("Audit")
  expect book.propose().is_empty()
  expect book.settle("Later", []).is_empty()
  expect book.precedents() == settled.precedents() and book.overruled() == settled.overruled()
  book.record_past("Later", need(9), "full")
}

test "setting a decision aside doesn't revive what it overruled" {
  var book = ann_overruled_by_bob()
  book.record_past("Cat", need(2), "half")
  book.record_past("Dee", need(3), "half")
  expect summary(book.propose(leaning: each(Leaning.all)))
    == ["Bob too_low: at least half (by Cat, Dee), at most full"]
  expect book.propose(protecting: ["Ann"]) fails :not_in_force("Ann")
  expect book.settle("Audit", ["Ann", "Bob"]) fails :not_in_force("Ann")

  _ = book.settle("Audit", ["Bob"])
  expect overrulings(book) == ["Ann by Bob", "Bob by Audit"]
  expect "{book.bounds(need(1))}" == "at least deny, at most half (by Cat, Dee)"
}

test "no call takes a settlement for a precedent" {
  var book = ann_against_two()
  _ = book.settle("Audit", ["Ann"])

  expect book.propose(protecting: ["Audit"]) fails :not_in_force("Audit")
  expect book.decide("Dee", need(9), "full", overruling: ["Audit"]) fails :not_in_force("Audit")
  expect book.compare(need(9), "Audit") fails :not_in_force("Audit")
  expect book.remove_redundant(["Audit"]) fails :not_in_force("Audit")
  expect book.settle("Later", ["Audit"]) fails :not_in_force("Audit")
  expect "{InvalidId.not_in_force("Audit")}" == "no precedent 'Audit' is in force"
  expect ids_in_force(book) == ["Bob", "Cat"] and overrulings(book) == ["Ann by Audit"]
}
