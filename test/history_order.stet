// Checks that the order of a history makes little difference to what proposing and settling cost.
// An argument sets the size of each of its three groups.

import precedent { Case, Casebook, Factor, SetAside }
import ./support/costs { check_peak_memory, check_time, peak_megabytes, size_argument }
import ./support/histories { band, book_of, crowd, need_and_merit }

// How many Fs each H contradicts.
const width = 25

// The tests with a crowd have grades below, between and above the band's two.
const finer_grade_count = 5

fn check_report(report: [SetAside], size: Int) {
  if report.size != size { panic("the report has the wrong size") }
  for at, entry in report {
    cited = List.filled_by(min(width, size - at), step => "F{at + step}")
    if entry.id != "H{at}" or entry.misgrade != :too_low or entry.bounds.lowest.binding != cited {
      panic("the report has a wrong entry")
    }
  }
}

fn settled(take book: Casebook, ids: [Text]) -> List<SetAside> { book.settle("Audit", ids) }

// Every case has the same `facts` for the other factors.
fn low_cases_can_come_first(size: Int, others: [Factor], facts: Case) -> Bool {
  // The low cases would set the lowest bound of each H, if no F set a higher one.
  low_cases = crowd("L", size, need: -30_000, merit: -30_000, rank: 1)
  pairs = band(size, width, high: 2, low: 1)
  first = book_of(low_cases + pairs, need_and_merit() + others, grade_count: 3, facts: facts)
  last = book_of(pairs + low_cases, need_and_merit() + others, grade_count: 3, facts: facts)

  ids = List.filled_by(size, at => "H{at}")
  check_report(last.propose(), size)
  check_report(settled(last, ids), size)
  peak_if_last = peak_megabytes()
  verdicts = [
    check_time(
      "proposing",
      :about_the_same,
      () => check_report(first.propose(), size),
      () => check_report(last.propose(), size),
    ),
    check_time(
      "settling",
      :about_the_same,
      () => check_report(settled(first, ids), size),
      () => check_report(settled(last, ids), size),
    ),
    check_peak_memory("peak memory", peak_if_last),
  ]

  not verdicts.has(false)
}

// Puts a crowd of bystanders before the band, and then after it. The factors between `need` and
// `merit` are always tied, so a comparison can cost far more one way around than the other.
fn crowd_can_come_first(need: Int, merit: Int, rank: Int) -> Bool {
  var factors: List<Factor> = [Factor.higher_is_better("need")], facts = Case.new()
  for at in 0..20 {
    factors.push(Factor.yes_is_better("check {at}"))
    facts = facts.flag("check {at}", true)
  }

  factors.push(Factor.higher_is_better("merit"))
  bystanders = crowd("bystander ", 2000, need, merit, rank)
  pairs = band(300, width, high: 3, low: 1)
  first = book_of(bystanders + pairs, factors, finer_grade_count, facts)
  last = book_of(pairs + bystanders, factors, finer_grade_count, facts)
  verdicts = ["F", "H"].map(side => {
    ids = List.filled_by(300, at => "{side}{at}")
    check_time(
      "setting aside {side}, with a crowd at ({need}, {merit}) that got grade {rank}",
      :about_the_same,
      () => { _ = settled(first, ids) },
      () => { _ = settled(last, ids) },
    )
  })

  not verdicts.has(false)
}

fn main() -> u8 {
  size = size_argument(default: 1500)
  papers = Factor.more_tags_are_better("papers", List.filled_by(20_000, at => "t{at}"))
  shared = Case.new().tags("papers", List.filled_by(60, at => "t{100 * (at + 1)}"))
  var verdicts: List<Bool> = [
    low_cases_can_come_first(size, [], Case.new()),
    low_cases_can_come_first(size, [papers], shared),
    crowd_can_come_first(-999, -999, rank: 1),
    crowd_can_come_first(999, 999, rank: 3),
  ]

  // A crowd that can't be compared with the band may have any grade.
  for rank in 0..finer_grade_count {
    verdicts.push(crowd_can_come_first(-999, 999, rank))
    verdicts.push(crowd_can_come_first(999, -999, rank))
  }

  if verdicts.has(false) { 1 } else { 0 }
}
