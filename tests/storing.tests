import json { Json }
import precedent { Bounds, Comparison, Contradiction, Overruled, Precedent }
import ./grants { grants, request }

data Stored is Json { precedents: List<Precedent>, overruled: List<Overruled> }

test "a caller can store the precedents, and rebuild the casebook from them" {
  var book = grants([("weak", 1, 9, "loan"), ("strong", 9, 1, "loan")])
  book.decide("new", request(7, 3), "half", overruling: ["strong"])
  text = json.encode(Stored { precedents: book.precedents(), overruled: book.overruled() })

  stored = json.decode<Stored>(text)
  var rebuilt = grants([])
  for each in stored.precedents { rebuilt.record_past(each.id, each.case, each.grade) }
  expect "{rebuilt.bounds(request(5, 5))}" == "at least loan (by weak), at most half (by new)"
  expect stored.overruled == book.overruled()
}

data Report is Json {
  bounds: Bounds,
  comparisons: List<Comparison>,
  contradictions: List<Contradiction>,
}

test "a caller can send the answers as JSON" {
  book = grants([("weak", 1, 9, "full"), ("strong", 9, 1, "deny")])
  case = request(5, 5)
  report = Report {
    bounds: book.bounds(case),
    comparisons: book.explain(case),
    contradictions: book.contradictions(),
  }

  expect json.decode<Report>(json.encode(report)) == report
}
