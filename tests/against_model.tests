// Compares the package with the model, on generated histories that may contradict themselves.

import precedent { Case, Casebook, Factor }
import ./model { Decision, Rank, Request, all_requests }

const grades: List<Text> = ["deny", "loan", "half", "full"]

type History = List<(Request, Rank)>

fn decisions(history: History) -> List<Decision> {
  List.filled_by(history.size, at => Decision {
    id: "past {at}",
    request: history[at].0,
    rank: history[at].1,
  })
}

fn case_of(request: Request) -> Case {
  var faults = List<Text>()
  if request.is_late { faults.push("late") }
  if request.is_unsigned { faults.push("unsigned") }
  Case.new()
    .number("cost", request.cost)
    .level("evidence", request.evidence.name)
    .tags("faults", faults)
}

fn book_of(past: [Decision]) -> Casebook {
  factors = [
    Factor.lower_is_better("cost"),
    Factor.partly_ranked("evidence", [
      ["nothing", "letter", "audit"],
      ["nothing", "photo", "audit"],
    ]),
    Factor.fewer_tags_are_better("faults", ["late", "unsigned"]),
  ]

  var book = Casebook.new(factors, grades)
  for each in past {
    book.record_past(each.id, case_of(each.request), grades[each.rank])
  }

  book
}

test "every case has the model's bounds and citations" (history: History) {
  past = decisions(history)
  book = book_of(past)
  for request in all_requests() {
    bounds = book.bounds(case_of(request))
    (low, below) = model.lowest(past, request)
    (high, above) = model.highest(past, request)
    expect bounds.lowest.grade == grades[low] and bounds.lowest.binding == below
    expect bounds.highest.grade == grades[high] and bounds.highest.binding == above
  }
}

test "a stronger case never has a lower bound" (history: History, request: Request) {
  book = book_of(decisions(history))
  before = book.bounds(case_of(request))
  for improved in all_requests().filter(each => model.is_as_strong(each, request)) {
    after = book.bounds(case_of(improved))
    expect after.lowest.rank >= before.lowest.rank and after.highest.rank >= before.highest.rank
  }
}
