// Checks that tags that no case uses make little difference to the time of any call.

import precedent { Case, Casebook, Factor, Precedent }
import ./support/usage { take_as_long }

const grades: List<Text> = ["deny", "half", "full"]

fn all_tags() -> List<Text> { List.filled_by(6000, at => "t{at + 1}") }

fn used_tags() -> List<Text> { List.filled_by(60, at => "t{100 * (at + 1)}") }

fn request(tags: [Text], need: Int) -> Case { Case.new().tags("papers", tags).number("need", need) }

fn past(at: Int, tags: [Text]) -> Precedent {
  Precedent { id: "{at}", case: request(tags, at % 100), grade: grades[at % 100 / 34] }
}

fn book_of(papers: Factor, history: [Precedent]) -> Casebook {
  var book = Casebook.new([papers, Factor.higher_is_better("need")], grades)
  for each in history { book.record_past(each.id, each.case, each.grade) }
  book
}

fn audit(book: Casebook) {
  if not book.contradictions().is_empty() or not book.is_consistent() {
    panic("the audit is wrong")
  }
}

fn check_bounds(book: Casebook) {
  for _ in 0..100 {
    bounds = book.bounds(request(used_tags(), 50))
    citations = (bounds.lowest.binding.size, bounds.highest.binding.size)
    if bounds.allowed != ["half"] or citations != (1700, 1800) { panic("the bounds are wrong") }
  }
}

fn shared_tags_are_quick() -> Bool {
  history = List.filled_by(10_000, at => past(at, used_tags()))
  long = book_of(Factor.more_tags_are_better("papers", all_tags()), history)
  short = book_of(Factor.more_tags_are_better("papers", used_tags()), history)
  is_audit_quick = take_as_long("audit", () => audit(long), () => audit(short))
  take_as_long("bounds", () => check_bounds(long), () => check_bounds(short)) and is_audit_quick
}

fn main() -> u8 {
  if shared_tags_are_quick() { 0 } else { 1 }
}
