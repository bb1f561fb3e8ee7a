// Checks that tags that no case uses make little difference to the time of any call.

import precedent { Case, Casebook, Factor, Precedent }
import random { Rng }
import ./support/costs { check_time }

const grades: List<Text> = ["deny", "half", "full"]

fn all_tags() -> List<Text> { List.filled_by(6000, at => "t{at + 1}") }

fn used_tags() -> List<Text> { List.filled_by(60, at => "t{100 * (at + 1)}") }

fn request(tags: [Text], need: Int) -> Case { Case.new().tags("papers", tags).number("need", need) }

fn past(at: Int, tags: [Text]) -> Precedent {
  Precedent { id: "{at}", case: request(tags, at % 100), grade: grades[at % 100 / 34] }
}

fn book_of(papers: Factor, history: [Precedent]) -> Casebook {
  var book = Casebook.new([papers, Factor.higher_is_better("need")], grades)
  for each in history { book.record_past(each.id, each.case, each.grade) }
  book
}

fn audit(book: Casebook) {
  if not book.contradictions().is_empty() or not book.is_consistent() {
    panic("the audit is wrong")
  }
}

fn check_bounds(book: Casebook) {
  for _ in 0..100 {
    bounds = book.bounds(request(used_tags(), 50))
    citations = (bounds.lowest.binding.size, bounds.highest.binding.size)
    if bounds.allowed != ["half"] or citations != (1700, 1800) { panic("the bounds are wrong") }
  }
}

fn shared_tags_are_quick() -> Bool {
  history = List.filled_by(10_000, at => past(at, used_tags()))
  long = book_of(Factor.more_tags_are_better("papers", all_tags()), history)
  short = book_of(Factor.more_tags_are_better("papers", used_tags()), history)
  is_audit_quick = check_time("audit", :about_the_same, () => audit(long), () => audit(short))
  check_time("bounds", :about_the_same, () => check_bounds(long), () => check_bounds(short))
    and is_audit_quick
}

// Which of the used tags each case has.
type Pattern = nearly_all | first_few | about_half

fn draw_tags(pattern: Pattern, edit rng: Rng) -> List<Text> {
  match pattern {
    :nearly_all => used_tags().filter(_ => rng.below(50) > 0)
    :first_few => copy used_tags().first_items(rng.below(61))
    :about_half => used_tags().filter(_ => rng.below(2) > 0)
  }
}

// Each call that compares cases.
type Call =
  | bounds
  | explain
  | decide
  | enter_sitting
  | audit
  | remove_redundant
  | propose_and_settle

fn make(call: Call, book: Casebook, fresh: [Precedent]) {
  var trial = copy book
  match call {
    :bounds => for each in fresh { _ = trial.bounds(each.case) }
    :explain => for each in fresh.first_items(10) { _ = trial.explain(each.case) }
    :decide => for each in fresh { trial.decide(each.id, each.case, each.grade) }
    :enter_sitting => trial.enter_sitting(fresh)
    :audit => audit(trial)
    :remove_redundant => trial.remove_redundant(trial.redundant())
    :propose_and_settle => {
      for each in fresh.first_items(100) { trial.record_past(each.id, each.case, "half") }
      _ = trial.settle("Audit", trial.propose().map(entry => entry.id))
    }
  }
}

fn calls_are_quick(pattern: Pattern, is_more_better: Bool, edit rng: Rng) -> Bool {
  drawn = List.filled_by(2000, at => past(at, draw_tags(pattern, edit rng)))
  (history, fresh) = (drawn[..1200], drawn[1200..])
  var declared = all_tags()
  rng.shuffle(edit declared)
  long = book_of(papers_of(declared, is_more_better), history)
  short = book_of(papers_of(used_tags(), is_more_better), history)
  verdicts = Call.all.map(
    call => check_time(
      "{call.name}, {pattern.name}, {if is_more_better { "more" } else { "fewer" }}",
      :about_the_same,
      () => make(call, long, fresh),
      () => make(call, short, fresh),
    )
  )

  not verdicts.has(false)
}

fn papers_of(tags: [Text], is_more_better: Bool) -> Factor {
  if is_more_better { return Factor.more_tags_are_better("papers", tags) }
  Factor.fewer_tags_are_better("papers", tags)
}

// A tag is also unused once the last case that had it is removed.
fn removed_tags_are_quick() -> Bool {
  history = List.filled_by(2000, at => past(at, used_tags()))
  mistakes = List.filled_by(60, at => past(2000 + at, all_tags()[100 * at..100 * (at + 1)]))
  var long = book_of(papers_of(all_tags(), true), mistakes + history)
  for each in mistakes { long.remove([each.id]) }
  short = book_of(papers_of(used_tags(), true), history)
  check_time("audit, after removals", :about_the_same, () => audit(long), () => audit(short))
}

fn main() -> u8 {
  var rng = random.new(1), verdicts: List<Bool> = [removed_tags_are_quick()]
  for pattern in Pattern.all {
    for is_more_better in [true, false] {
      verdicts.push(calls_are_quick(pattern, is_more_better, edit rng))
    }
  }

  verdicts.push(shared_tags_are_quick())
  if verdicts.has(false) { 1 } else { 0 }
}
