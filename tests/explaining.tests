import precedent { Case, Casebook, Factor }
import ./grants { grants, request }

test "every precedent is explained, the most alike first" {
  book = grants([
    ("weak", 1, 9, "loan"),
    ("mixed", 9, 9, "deny"),
    ("cheaper", 5, 4, "full"),
    ("twin", 5, 5, "half"),
  ])
  expect book.explain(request(5, 5)).map(each => "{each}") == [
    "equal to twin, so exactly half",
    "weaker than cheaper, so at most full: weaker on cost (5 vs 4)",
    "stronger than weak, so at least loan: stronger on need (5 vs 1), stronger on cost (5 vs 9)",
    "not bound by mixed, which got deny: weaker on need (5 vs 9), stronger on cost (5 vs 9)",
  ]
}

test "of precedents that differ on as many factors, the oldest comes first" {
  book = grants([
    ("mixed", 9, 9, "half"),
    ("weak", 1, 9, "deny"),
    ("also mixed", 1, 1, "full"),
    ("strong", 9, 1, "loan"),
  ])
  expect book.explain(request(5, 5)).map(each => each.id)
    == ["mixed", "weak", "also mixed", "strong"]
}

test "one partly ordered factor is enough to distinguish a case" {
  factors = [Factor.yes_is_better("local"), Factor.more_tags_are_better("skills", ["law", "art"])]
  var book = Casebook.new(factors, ["no", "yes"])
  book.record_past("past", Case.new().flag("local", false).tags("skills", ["art"]), "yes")
  comparison = book.compare(Case.new().flag("local", true).tags("skills", ["law"]), "past")
  expect comparison.standing == :incomparable
  expect comparison.differences.map(each => "{each}")
    == ["stronger on local (yes vs no)", "incomparable on skills ([law] vs [art])"]
}

test "an overruled precedent isn't offered as binding" {
  var book = grants([("first", 5, 5, "half")])
  book.decide("second", request(5, 5), "full", overruling: ["first"])
  expect book.explain(request(6, 5)).map(each => each.id) == ["second"]
  expect book.compare(request(6, 5), "first") fails :not_in_force("first")
}

test "a case is checked even if there is nothing to compare it with" {
  expect grants([]).explain(Case.new()) fails :missing_factor("need")
}

test "a tag with a comma prints like two tags, but the data tells them apart" {
  papers = Factor.more_tags_are_better("papers", ["a", "b", "a, b"])
  var book = Casebook.new([papers], ["deny", "half", "full"])
  book.record_past("Ann", Case.new().tags("papers", ["a", "b"]), "half")

  comparisons = book.explain(Case.new().tags("papers", ["a, b"]))
  expect comparisons.map(each => "{each}")
    == ["not bound by Ann, which got half: incomparable on papers ([a, b] vs [a, b])"]

  difference = comparisons[0].differences[0]
  expect difference.value == :tags(["a, b"]) and difference.precedent_value == :tags(["a", "b"])
}
