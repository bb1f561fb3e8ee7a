// Compares the package with the model, on generated histories that may contradict themselves.

import precedent {
  Case, Casebook, Contradiction, Factor, Leaning, OutOfBounds, Overruled, Precedent, Refusal,
  SetAside, Standing,
}
import random
import ./helpers { ids_in_force }
import ./model { Decision, Docket, Rank, Request, all_requests }

const grades: List<Text> = ["deny", "loan", "half", "full"]

type History = List<(Request, Rank)>

fn decisions(history: History) -> List<Decision> {
  List.filled_by(history.size, at => Decision {
    id: "past {at}",
    request: history[at].0,
    rank: history[at].1,
  })
}

fn case_of(request: Request) -> Case {
  var faults = List<Text>()
  if request.is_late { faults.push("late") }
  if request.is_unsigned { faults.push("unsigned") }
  Case.new()
    .number("cost", request.cost)
    .level("evidence", request.evidence.name)
    .tags("faults", faults)
}

fn factors() -> List<Factor> {
  [
    Factor.lower_is_better("cost"),
    Factor.partly_ranked("evidence", [
      ["nothing", "letter", "audit"],
      ["nothing", "photo", "audit"],
    ]),
    Factor.fewer_tags_are_better("faults", ["late", "unsigned"]),
  ]
}

fn book_of(past: [Decision]) -> Casebook {
  var book = Casebook.new(factors(), grades)
  for each in past {
    book.record_past(each.id, case_of(each.request), grades[each.rank])
  }

  book
}

test "every case has the model's bounds and citations" (history: History) {
  past = decisions(history)
  book = book_of(past)
  for request in all_requests() {
    bounds = book.bounds(case_of(request))
    (low, below) = model.lowest(past, request)
    (high, above) = model.highest(past, request)
    expect bounds.lowest.grade == grades[low] and bounds.lowest.binding == below
    expect bounds.highest.grade == grades[high] and bounds.highest.binding == above
  }
}

test "a stronger case never has a lower bound" (history: History, request: Request) {
  book = book_of(decisions(history))
  before = book.bounds(case_of(request))
  for improved in all_requests().filter(each => model.is_as_strong(each, request)) {
    after = book.bounds(case_of(improved))
    expect after.lowest.rank >= before.lowest.rank and after.highest.rank >= before.highest.rank
  }
}

// Which of the precedents that a decision contradicts it offers to overrule.
type Offer = all_of_them | all_but_the_oldest | none_of_them | one_too_many

test "decisions are refused, and precedents overruled, as in the model" (
  history: History,
  attempts: List<(Request, Rank, Offer)>,
) {
  var past = decisions(history), overruled = List<(Text, Text)>()
  var book = book_of(past)
  for at, (request, rank, offer) in attempts {
    id = "new {at}"
    case = case_of(request)
    contradicted = model.contradicted(past, request, rank)
    expect book.contradicted_by(case, grades[rank]) == contradicted

    others = model.ids(past).filter(each => not contradicted.has(each))
    named: List<Text> = match offer {
      :all_of_them => contradicted
      :all_but_the_oldest => contradicted.filter(each => each != contradicted[0])
      :none_of_them => []
      :one_too_many => contradicted + others.first_items(1)
    }

    var refusal: Refusal? = none
    book.decide(id, case, grades[rank], named) catch Refusal(reason) { refusal = reason }
    left = contradicted.filter(each => not named.has(each))
    if not left.is_empty() {
      expect refusal == :contradicts(left)
    } else if named != contradicted {
      expect refusal == :needless_overruling(others[0])
    } else {
      expect refusal is none
      past.retain(each => not named.has(each.id))
      past.push(Decision { id, request, rank })
      for each in named { overruled.push((each, id)) }
    }

    expect ids_in_force(book) == model.ids(past)
    expect book.overruled().map(each => (copy each.precedent.id, copy each.overruled_by))
      == overruled
  }
}

// With so few, steps often use the same one.
type Name = ann | bob | cat | dee | eve

// Few longer ones would be accepted.
type ShortSitting = List<(Name, Request, Rank)> where it.size <= 3

// A decision here overrules whatever it contradicts, and a settlement adopts a proposal, newest
// first.
type Step =
  | record(Name, Request, Rank)
  | decide(Name, Request, Rank)
  | sit(ShortSitting)
  | settle(Name, Leaning)
  | remove(Name)
  | restart

// Takes a step in both, and expects the same outcome.
fn take_step(edit book: Casebook, edit docket: Docket, step: Step) {
  match step {
    :record(name, _, _) | :decide(name, _, _) | :settle(name, _) if docket.is_taken(name.name) => {
      case = case_of(all_requests()[0])
      expect book.record_past(name.name, case, "deny") fails :taken(name.name)
      expect book.decide(name.name, case, "deny") fails :taken(name.name)
      expect book.settle(name.name, ids_of(book.propose())) fails :taken(name.name)
    }
    :record(name, request, rank) => {
      book.record_past(name.name, case_of(request), grades[rank])
      docket.in_force.push(Decision { id: name.name, request, rank })
    }
    :decide(name, request, rank) => {
      contradicted = model.contradicted(docket.in_force, request, rank)
      book.decide(name.name, case_of(request), grades[rank], overruling: contradicted)
      docket.decide(Decision { id: name.name, request, rank })
    }
    :sit(entries) => {
      sitting = entries.map(((name, request, rank)) => Decision { id: name.name, request, rank })
      expect is_accepted(edit book, sitting) == docket.can_enter(sitting)
      if docket.can_enter(sitting) { docket.in_force.extend(sitting) }
    }
    :settle(name, leaning) => {
      named = ids_of(book.propose(leaning: leaning)).reversed()
      _ = book.settle(name.name, named)
      docket.settle(name.name, named)
    }
    :remove(name) if model.ids(docket.in_force).has(name.name) => {
      book.remove([name.name])
      docket.in_force.retain(each => each.id != name.name)
    }
    :remove(name) => expect book.remove([name.name]) fails :not_in_force(name.name)
    :restart => book = Casebook.restore(factors(), grades, book.precedents(), book.overruled())
  }
}

fn precedent_of(decision: Decision) -> Precedent {
  Precedent { id: decision.id, case: case_of(decision.request), grade: grades[decision.rank] }
}

fn is_accepted(edit book: Casebook, sitting: [Decision]) -> Bool {
  book.enter_sitting(sitting.map(precedent_of)) catch _ { return false }
  true
}

fn expect_same_state(book: Casebook, docket: Docket) {
  expect book.precedents() == docket.in_force.map(precedent_of)
  expect book.overruled() == docket.overruled.map(((loser, winner)) => Overruled {
    precedent: precedent_of(loser),
    overruled_by: winner,
  })

  for name in Name.all {
    var trial = copy book, is_refused = false
    trial.record_past(name.name, case_of(all_requests()[0]), "deny") catch :taken(_) {
      is_refused = true
    }

    expect is_refused == docket.is_taken(name.name)
  }
}

test "ids are taken and freed as in the model, which never restarts" (steps: List<Step>) {
  var book = book_of([]), docket = Docket {}
  for step in steps {
    take_step(edit book, edit docket, step)
    expect_same_state(book, docket)
  }
}

test "the contradictions are the model's, each once" (history: History) {
  past = decisions(history)
  var expected = List<Contradiction>()
  for decision in past {
    for other in past.filter(each => model.is_too_harsh(decision.request, decision.rank, each)) {
      expected.push(Contradiction { stronger: decision.id, weaker: other.id })
    }
  }

  expect book_of(past).contradictions() == expected
  expect book_of(past).is_consistent() == expected.is_empty()
}

test "the redundant precedents can all go, and then every other is needed" (history: History) {
  past = decisions(history)
  var book = book_of(past)
  redundant = book.redundant()
  book.remove(redundant)

  kept = past.filter(each => not redundant.has(each.id))
  expect ids_in_force(book) == model.ids(kept)
  expected = model.all_bounds(past)
  expect model.all_bounds(kept) == expected
  for needed in kept {
    expect model.all_bounds(kept.filter(each => each != needed)) != expected
  }
}

test "any list is removed as redundant just if it's marked, and no bound changes" (
  history: ShortHistory,
  ages: FewAges,
) {
  past = decisions(history)
  named = ages.filter(at => at < past.size).map(at => copy past[at].id)
  var book = book_of(past)
  unmarked = model.ids(past).filter(id => named.has(id) and not book.redundant().has(id))
  if unmarked.is_empty() {
    book.remove_redundant(named)
    kept = model.without(past, named)
    expect_same_state(book, Docket { in_force: kept })
    expect model.all_bounds(kept) == model.all_bounds(past)
  } else {
    expect book.remove_redundant(named) fails :not_redundant(unmarked)
    expect_same_state(book, Docket { in_force: past })
  }
}

fn ids_of(report: [SetAside]) -> List<Text> { report.map(entry => copy entry.id) }

fn expect_report(report: [SetAside], past: [Decision], named: [Text]) {
  staying = model.without(past, named)
  going = past.filter(each => named.has(each.id))
  expect ids_of(report) == model.ids(going)
  for at, entry in report {
    Decision { request, rank, .. } = going[at]
    expect entry.grade == grades[rank] and entry.bounds == book_of(staying).bounds(case_of(request))
    expect (entry.misgrade == :too_low)
      == staying.any(each => model.is_too_harsh(request, rank, each))
    expect (entry.misgrade == :too_high)
      == staying.any(each => model.is_too_kind(request, rank, each))
  }
}

fn is_contradiction(pair: Contradiction, past: [Decision]) -> Bool {
  book_of(past).contradictions().has(pair)
}

// The model tries every set, so these histories are short.
type ShortHistory = History where it.size <= 9
type Age = Int where 0 <= it < 9
type FewAges = List<Age> where it.size <= 3

test "a proposal is the one smallest set that the leaning asks for" (
  history: ShortHistory,
  upheld: FewAges,
  leaning: Leaning,
) {
  past = decisions(history)
  protected = upheld.filter(at => at < past.size).map(at => copy past[at].id)
  smallest = model.smallest_sets(past, protected)
  var book = book_of(past)
  report = book.propose(protected, leaning) catch :protects_contradiction(pair) {
    expect smallest.is_empty()
      and is_contradiction(pair, past.filter(each => protected.has(each.id)))
    return
  }

  best = smallest.filter(set => smallest.all(other => {
    (ours, theirs) = (model.without(past, set), model.without(past, other))
    match leaning {
      :lenient => model.is_as_lenient(ours, theirs)
      :strict => model.is_as_lenient(theirs, ours)
    }
  }))

  expect best == [ids_of(report)]
  expect_report(report, past, best[0])
  expect book.settle("audit", best[0]) == report
}

test "a longer history's proposal is accepted, and doesn't depend on ages" (
  history: History,
  leaning: Leaning,
) {
  past = decisions(history)
  proposed = ids_of(book_of(past).propose(leaning: leaning))
  expect model.can_settle(past, proposed)
  expect ids_of(book_of(past.reversed()).propose(leaning: leaning)) == proposed.reversed()
}

test "every list is accepted or refused as in the model, and for a true reason" (
  history: ShortHistory,
) {
  past = decisions(history)
  before = book_of(past)
  for named in model.all_sets(past) {
    var book = copy before
    report = book.settle("audit", named) catch reason {
      expect match reason {
        :leaves_contradiction(pair) => is_contradiction(pair, model.without(past, named))
        :needless_setting_aside(id) => named.has(id) and not model.is_at_fault(past, named, id)
        else => false
      }

      expect book.precedents() == before.precedents() and book.overruled().is_empty()
      continue
    }

    expect model.can_settle(past, named)
    expect ids_in_force(book) == model.ids(model.without(past, named))
    expect_report(report, past, named)
  }
}

// The decisions as they were drawn, then just those that are within the bounds, and then just those
// that don't contradict an earlier one either. So each outcome is common.
fn sittings(past: [Decision], drawn: History) -> List<List<Decision>> {
  all = decisions(drawn).map(each => Decision { ..each, id: each.id.replace("past", "new") })
  within = all.filter(each => model.is_within_bounds(past, each))
  var agreeing = List<Decision>()
  for each in within {
    if model.is_within_bounds(agreeing, each) { agreeing.push(each) }
  }

  [all, within, agreeing]
}

test "a sitting is entered or refused as in the model" (history: ShortHistory, drawn: History) {
  past = decisions(history)
  for sitting in sittings(past, drawn) {
    outside = sitting
      .filter(each => not model.is_within_bounds(past, each))
      .map(each => OutOfBounds {
        id: each.id,
        contradicts: model.contradicted(past, each.request, each.rank),
      })

    pairs =
      model.unfair_pairs(sitting).map(((stronger, weaker)) => Contradiction { stronger, weaker })

    var book = book_of(past), docket = Docket { in_force: past }
    if not outside.is_empty() {
      expect book.enter_sitting(sitting.map(precedent_of)) fails :outside_bounds(outside)
    } else if not pairs.is_empty() {
      expect book.enter_sitting(sitting.map(precedent_of)) fails :contradicts_itself(pairs)
    } else {
      book.enter_sitting(sitting.map(precedent_of))
      docket.in_force.extend(sitting)
    }

    expect_same_state(book, docket)
    expect book.contradictions() == book_of(past).contradictions()
  }
}

test "in any order, a sitting is accepted just if its decisions would be one by one" (
  history: ShortHistory,
  drawn: History,
  seed: u64,
) {
  past = decisions(history)
  var rng = random.new(seed)
  for sitting in sittings(past, drawn) {
    var one_by_one = book_of(past), is_each_accepted = true
    for each in sitting.map(precedent_of) {
      one_by_one.decide(each.id, each.case, each.grade) catch Refusal(_) {
        is_each_accepted = false
      }
    }

    var shuffled = copy sitting
    rng.shuffle(edit shuffled)
    for order in [sitting, shuffled] {
      var book = book_of(past)
      expect is_accepted(edit book, order) == is_each_accepted
    }
  }
}

fn standing(request: Request, other: Request) -> Standing {
  if request == other { return :equal }
  if model.is_as_strong(request, other) { return :stronger }
  if model.is_as_strong(other, request) { :weaker } else { :incomparable }
}

test "every pair of cases differs on just the factors that the model says" {
  for past in all_requests() {
    book = book_of([Decision { id: "past", request: past, rank: 1 }])
    for request in all_requests() {
      faults_only = Request { ..past, is_late: request.is_late, is_unsigned: request.is_unsigned }
      by_factor: List<(Text, Standing)> = [
        ("cost", standing(Request { ..past, cost: request.cost }, past)),
        ("evidence", standing(Request { ..past, evidence: request.evidence }, past)),
        ("faults", standing(faults_only, past)),
      ]

      comparison = book.compare(case_of(request), "past")
      expect comparison.standing == standing(request, past)
      expect comparison.differences.map(each => (copy each.factor, each.standing))
        == by_factor.filter(each => each.1 != :equal)
    }
  }
}
