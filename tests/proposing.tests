import precedent { Casebook, Contradiction, Factor, Leaning, SetAside }
import ./helpers { grades, summary }
import ./needs { ann_against_three, history, need }

fn verdicts(report: [SetAside]) -> List<Text> {
  report.map(entry => "{entry.id} {entry.misgrade.name}")
}

expect history([]).propose().is_empty()

test "a proposal changes nothing, and settling with it returns the same report" {
  var book = ann_against_three()
  report = book.propose(leaning: each(Leaning.all))
  expect summary(report) == ["Ann too_high: at least deny, at most deny (by Bob, Cat)"]
  expect report[0].grade == "full" and book.precedents() == ann_against_three().precedents()
  expect book.settle("Audit", report.map(entry => entry.id)) == report
}

test "a protected precedent stays, for that request alone" {
  book = ann_against_three()
  leaning = each(Leaning.all)
  expect summary(book.propose(["Ann"], leaning)) == [
    "Bob too_low: at least full (by Ann), at most full",
    "Cat too_low: at least full (by Ann), at most full",
    "Dee too_low: at least full (by Ann), at most full",
  ]

  expect "{book.propose(["Ann", "Ann"], leaning)[2]}"
    == "Dee got half, which is too low: the precedents that stay allow at least full (by Ann), at most full"
  expect verdicts(book.propose(["Eve"], leaning)) == ["Ann too_high"]
  expect book.propose(["Ann", "Dee"], leaning) fails :protects_contradiction(Contradiction {
    stronger: "Dee",
    weaker: "Ann",
  })

  expect book.propose(["Zed"], leaning) fails :not_in_force("Zed")
}

test "the leaning breaks a tie whatever the ages, and precedents that are just alike each count" {
  past: List<(Str, Int, Str)> = [("Fay", 4, "deny"), ("Gus", 4, "half"), ("Hal", 4, "full")]
  ages = each([0, 1, 2], [0, 2, 1], [1, 0, 2], [1, 2, 0], [2, 0, 1], [2, 1, 0])
  var book = history(ages.map(at => past[at]))
  expect verdicts(book.propose()).sorted() == ["Fay too_low", "Gus too_low"]
  expect verdicts(book.propose(leaning: :strict)).sorted() == ["Gus too_high", "Hal too_high"]

  book.record_past("Ivy", need(4), "half")
  report = book.propose(leaning: each(Leaning.all))
  expect report.all(entry => entry.bounds.allowed == ["half"])
  expect summary(report).sorted() == [
    "Fay too_low: at least half (by Gus, Ivy), at most half (by Gus, Ivy)",
    "Hal too_high: at least half (by Gus, Ivy), at most half (by Gus, Ivy)",
  ]
}

test "the precedent that's in the most contradictions may stay" {
  factors = [Factor.higher_is_better("need"), Factor.higher_is_better("merit")]
  var book = Casebook.new(factors, grades)
  for (id, amount, merit) in [("Ann", 1, 5), ("Bob", 3, 3), ("Cat", 5, 1)] {
    book.record_past(id, need(amount).number("merit", merit), "full")
  }

  for (id, amount, merit) in [("Dee", 1, 6), ("Eve", 4, 4), ("Fay", 6, 1), ("Gus", 5, 5)] {
    book.record_past(id, need(amount).number("merit", merit), "deny")
  }

  expect verdicts(book.propose(leaning: each(Leaning.all)))
    == ["Ann too_high", "Bob too_high", "Cat too_high"]
  expect verdicts(book.propose(["Bob"], :lenient))
    == ["Dee too_low", "Eve too_low", "Fay too_low", "Gus too_low"]
  expect verdicts(book.propose(["Bob"], :strict))
    == ["Ann too_high", "Cat too_high", "Eve too_low", "Gus too_low"]
}

test "a proposal can go out of date" {
  var book = ann_against_three()
  proposed = book.propose().map(entry => entry.id)
  book.record_past("Fay", need(10), "half")
  expect book.settle("Audit", proposed) fails :leaves_contradiction(Contradiction {
    stronger: "Fay",
    weaker: "Eve",
  })

  expect verdicts(book.propose()) == ["Ann too_high", "Fay too_low"]
  expect summary(book.propose(leaning: :strict)) == [
    "Ann too_high: at least deny, at most deny (by Bob, Cat)",
    "Eve too_high: at least half (by Dee), at most half (by Fay)",
  ]
}
