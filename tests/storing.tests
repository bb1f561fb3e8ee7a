import bytes { Bytes }
import json { Json }
import precedent {
  Bound, Bounds, Case, Casebook, Comparison, Contradiction, Difference, Factor, Misgrade,
  OutOfBounds, Overruled, Precedent, SetAside, Standing, Value,
}
import ./grants { grants, request }

data Stored is Json { precedents: List<Precedent>, overruled: List<Overruled> }

test "a caller can store the precedents, and rebuild the casebook from them" {
  var book = grants([("weak", 1, 9, "loan"), ("strong", 9, 1, "loan")])
  book.decide("new", request(7, 3), "half", overruling: ["strong"])
  text = json.encode(Stored { precedents: book.precedents(), overruled: book.overruled() })

  stored = json.decode<Stored>(text)
  var rebuilt = grants([])
  for each in stored.precedents { rebuilt.record_past(each.id, each.case, each.grade) }
  expect "{rebuilt.bounds(request(5, 5))}" == "at least loan (by weak), at most half (by new)"
  expect stored.overruled == book.overruled()
}

test "the precedents can be stored as they are, and are written as they are inside a record" {
  book = grants([("weak", 1, 9, "loan")])
  text =
    `[{"id":"weak","case":{"values":{"need":{"number":1},"cost":{"number":9}}},"grade":"loan"}]`
  expect json.encode(book.precedents()) == text
  expect json.decode<List<Precedent>>(text) == book.precedents()
  expect json.encode(Stored { precedents: book.precedents(), overruled: [] }).contains(text)
}

fn book_with_every_kind() -> Casebook {
  factors = [
    Factor.higher_is_better("need"),
    Factor.no_is_better("late"),
    Factor.ranked("risk", ["low", "high"]),
    Factor.partly_ranked("evidence", [["nothing", "letter"], ["nothing", "photo"]]),
    Factor.more_tags_are_better("skills", ["law", "art"]),
  ]

  Casebook.new(factors, ["deny", "half", "full"])
}

fn case_with_every_kind(need: Int, is_late: Bool, skills: [Text]) -> Case {
  Case.new()
    .number("need", need)
    .flag("late", is_late)
    .level("risk", "high")
    .level("evidence", "photo")
    .tags("skills", skills)
}

test "every kind of value survives being stored, in force or overruled" {
  need = each(Int.min_value(), 0, (1 << 53) + 1, Int.max_value())
  skills: List<Text> = ["art", "law"]
  case = case_with_every_kind(need, each(false, true), skills.first_items(each(0..=2)))
  var book = book_with_every_kind()
  book.record_past("old", case, "deny")
  book.decide("new", case, "half", overruling: ["old"])
  text = json.encode(Stored { precedents: book.precedents(), overruled: book.overruled() })

  stored = json.decode<Stored>(text)
  expect stored.precedents == [Precedent { id: "new", case, grade: "half" }]
  expect stored.overruled
    == [Overruled { precedent: Precedent { id: "old", case, grade: "deny" }, overruled_by: "new" }]

  var rebuilt = book_with_every_kind()
  for past in stored.precedents { rebuilt.record_past(past.id, past.case, past.grade) }
  expect "{rebuilt.bounds(case)}" == "at least half (by new), at most half (by new)"
}

data Report is Json {
  bounds: Bounds,
  comparisons: List<Comparison>,
  contradictions: List<Contradiction>,
}

test "a caller can send the answers as JSON" {
  book = grants([("weak", 1, 9, "full"), ("strong", 9, 1, "deny")])
  case = request(5, 5)
  report = Report {
    bounds: book.bounds(case),
    comparisons: book.explain(case),
    contradictions: book.contradictions(),
  }

  expect json.decode<Report>(json.encode(report)) == report
}

fn survives_json<T: Json + Equal + Owned>(original: T) -> Bool {
  json.decode<T>(json.encode(original)) == original
}

test "any record is JSON by itself" (value: Value, case: Case, past: Precedent, entry: Overruled) {
  expect survives_json(value) and survives_json(case)
  expect survives_json(past) and survives_json(entry)
}

test "any answer, or part of one, is JSON by itself" (
  bound: Bound,
  bounds: Bounds,
  standing: Standing,
  difference: Difference,
  comparison: Comparison,
  contradiction: Contradiction,
) {
  expect survives_json(bound) and survives_json(bounds) and survives_json(contradiction)
  expect survives_json(standing) and survives_json(difference) and survives_json(comparison)
}

test "a report, or part of one, is JSON by itself" (
  report: List<SetAside>,
  entry: SetAside,
  misgrade: Misgrade,
) {
  expect survives_json(report) and survives_json(entry) and survives_json(misgrade)
}

test "the decisions that a sitting's refusal names are JSON" (decisions: List<OutOfBounds>) {
  expect survives_json(decisions)
}

Stored is Bytes

test "a caller can choose another format" (stored: Stored) {
  expect bytes.try_decode<Stored>(bytes.encode(stored)) == stored
}
