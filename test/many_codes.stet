// A factor may have as many levels as a real list of diagnoses has codes. Checks that the codes
// that no case uses don't slow an audit down. Times are only compared with each other, so the
// machine's speed doesn't matter.

import precedent { Case, Casebook, Factor }
import random

const code_count = 70_000
const grades: List<Text> = ["E", "D", "C", "B", "A"]

// A code, after the ever narrower groups that it's in.
fn path_to(code: Int) -> List<Text> {
  ["any", "chapter {code / 5000}", "block {code / 200}", "group {code / 10}", "code {code}"]
}

// The precedents only depend on the codes that are `used`.
fn book_of(declared: [Int], used: [Int]) -> Casebook {
  diagnosis = Factor.partly_ranked("diagnosis", declared.map(path_to))
  var book = Casebook.new([diagnosis, Factor.higher_is_better("need")], grades)
  var rng = random.new(1)
  for at in 0..2000 {
    need = rng.below(100)
    case = Case.new().level("diagnosis", "code {used[rng.below(used.size)]}").number("need", need)
    book.record_past("past {at}", case, grades[need / 20])
  }

  book
}

// The best of three runs, since the machine may be busy during one.
fn time_of<E>(job: fn() fails E) -> Duration fails E {
  var best = 24h
  for _ in 0..3 {
    start = Clock.monotonic()
    job()
    best = min(best, Clock.monotonic() - start)
  }

  best
}

fn audit_time(book: Casebook) -> Duration {
  time_of(() => {
    if not book.is_consistent() or book.redundant().is_empty() { panic("the audit is wrong") }
  })
}

fn keeps_up(job: Str, time: Duration, baseline: Duration) -> Bool {
  is_fast = time <= baseline * 6
  Console.print(
    "{job}: {time.ms()} ms against {baseline.ms()} ms{if is_fast { "" } else { ", TOO SLOW" }}"
  )
  is_fast
}

fn main() -> u8 {
  used = List.filled_by(100, at => at * code_count / 100)
  short = book_of(used, used)
  long = book_of(List.filled_by(code_count, code => code), used)
  if keeps_up("audit", audit_time(long), audit_time(short)) { 0 } else { 1 }
}
