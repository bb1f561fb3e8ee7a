// Checks that the order of a history makes little difference to what proposing and settling cost.
// An argument sets the size of each of its three groups.

import precedent { Case, Casebook, Factor, Precedent, SetAside }
import ./support/costs { check_peak_memory, check_time, peak_megabytes, size_argument }

const grades: List<Text> = ["deny", "half", "full"]
const finer_grades: List<Text> = ["deny", "half", "most", "full", "extra"]

fn past(id: Str, facts: Case, need: Int, merit: Int, grade: Str) -> Precedent {
  Precedent { id, case: facts.number("need", need).number("merit", merit), grade }
}

// These would set the lowest bound of each H, if no F set a higher one.
fn low_cases(size: Int, facts: Case) -> List<Precedent> {
  List.filled_by(size, at => past("L{at}", facts, -30_000, -30_000, "half"))
}

// Each H contradicts the 25 nearest Fs.
fn band(size: Int, facts: Case) -> List<Precedent> {
  var history = List<Precedent>()
  for at in 0..size {
    history.push(past("F{at}", facts, at, -at, "full"))
    history.push(past("H{at}", facts, at + 24, -at, "half"))
  }

  history
}

fn check_report(report: [SetAside], size: Int) {
  if report.size != size { panic("the report has the wrong size") }
  for at, entry in report {
    cited = List.filled_by(min(25, size - at), step => "F{at + step}")
    if entry.id != "H{at}" or entry.misgrade != :too_low or entry.bounds.lowest.binding != cited {
      panic("the report has a wrong entry")
    }
  }
}

fn settled(take book: Casebook, ids: [Text]) -> List<SetAside> { book.settle("Audit", ids) }

// Every case has the same `facts` for the other factors.
fn low_cases_can_come_first(size: Int, others: [Factor], facts: Case) -> Bool {
  factors = [Factor.higher_is_better("need"), Factor.higher_is_better("merit")] + others
  first = Casebook.restore(factors, grades, low_cases(size, facts) + band(size, facts), [])
  last = Casebook.restore(factors, grades, band(size, facts) + low_cases(size, facts), [])

  ids = List.filled_by(size, at => "H{at}")
  check_report(last.propose(), size)
  check_report(settled(last, ids), size)
  peak_if_last = peak_megabytes()
  verdicts = [
    check_time(
      "proposing",
      :about_the_same,
      () => check_report(first.propose(), size),
      () => check_report(last.propose(), size),
    ),
    check_time(
      "settling",
      :about_the_same,
      () => check_report(settled(first, ids), size),
      () => check_report(settled(last, ids), size),
    ),
    check_peak_memory("peak memory", peak_if_last),
  ]

  not verdicts.has(false)
}

// Puts a crowd of bystanders before the band, and then after it. The factors between `need` and
// `merit` are always tied, so a comparison can cost far more one way around than the other.
fn crowd_can_come_first(need: Int, merit: Int, grade: Str) -> Bool {
  var factors: List<Factor> = [Factor.higher_is_better("need")], facts = Case.new()
  for at in 0..20 {
    factors.push(Factor.yes_is_better("check {at}"))
    facts = facts.flag("check {at}", true)
  }

  factors.push(Factor.higher_is_better("merit"))
  crowd = List.filled_by(2000, at => past("bystander {at}", facts, need, merit, grade))
  first = Casebook.restore(factors, finer_grades, crowd + band(300, facts), [])
  last = Casebook.restore(factors, finer_grades, band(300, facts) + crowd, [])
  verdicts = ["F", "H"].map(side => {
    ids = List.filled_by(300, at => "{side}{at}")
    check_time(
      "setting aside {side}, with a crowd at ({need}, {merit}) that got {grade}",
      :about_the_same,
      () => { _ = settled(first, ids) },
      () => { _ = settled(last, ids) },
    )
  })

  not verdicts.has(false)
}

fn main() -> u8 {
  size = size_argument(default: 1500)
  papers = Factor.more_tags_are_better("papers", List.filled_by(20_000, at => "t{at}"))
  shared = Case.new().tags("papers", List.filled_by(60, at => "t{100 * (at + 1)}"))
  var verdicts: List<Bool> = [
    low_cases_can_come_first(size, [], Case.new()),
    low_cases_can_come_first(size, [papers], shared),
    crowd_can_come_first(-999, -999, "half"),
    crowd_can_come_first(999, 999, "full"),
  ]

  // A crowd that can't be compared with the band may have any grade.
  for grade in finer_grades {
    verdicts.push(crowd_can_come_first(-999, 999, grade))
    verdicts.push(crowd_can_come_first(999, -999, grade))
  }

  if verdicts.has(false) { 1 } else { 0 }
}
