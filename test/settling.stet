// Checks that proposing and settling take at most a few times as long as listing the
// contradictions, on histories of several shapes. An argument sets the number of precedents, and
// each history has about eight contradictory pairs for each.

import precedent { Case, Casebook, Leaning }
import random
import ./support/costs { check_time, size_argument }
import ./support/histories { History, Past, band, book_of, crowd, need_and_merit }

// Reviewers follow a formula, but not closely.
fn careless(size: Int) -> History {
  var rng = random.new(1)

  // The number of pairs grows with the cube of the noise.
  noise = (8.0e6 / F64(size).pow(1.0 / 3.0)).to_int_clamped(1, 1_000_000)
  List.filled_by(size, at => {
    (need, merit) = (rng.below(1_000_000), rng.below(1_000_000))
    Past { id: "past {at}", need, merit, rank: (need + merit + rng.below(noise)) / 450_000 }
  })
}

// Each denial contradicts the 17 nearest grants. A change at one end of this band can reach the
// other, which is the hard case for a matching. Half of the precedents have to go.
fn banded(size: Int) -> History {
  var history = band(size / 2, width: 17, high: 1, low: 0)
  var rng = random.new(2)
  rng.shuffle(edit history)
  history
}

// One run of cases is graded backward, so all but one of them have to go. The rest are all denied,
// which makes listing the contradictions as fast as it can be.
fn backward(size: Int) -> History {
  run = (16 * size).isqrt()
  List.filled_by(size, at => {
    (need, merit, rank) = if at < run { (at, 0, run - at) } else { (-at, at, 0) }
    Past { id: "past {at}", need, merit, rank }
  })
}

// A third of the precedents go, and each of their bounds could cite another third, until the newest
// precedent sets a tighter one.
fn outranked(size: Int) -> History {
  crowd("L", size / 3, need: -size, merit: -size, rank: 1)
    + band(size / 3, width: 25, high: 4, low: 3)
    + [Past { id: "newest", need: -size, merit: -size, rank: 2 }]
}

fn keeps_up_with_listing<E>(title: Str, book: Casebook, job: fn() fails E) -> Bool fails E {
  check_time(title, :a_few_times, job, () => { _ = book.contradictions() })
}

fn is_quick(shape: Str, history: History) -> Bool {
  best = history.map(past => past.rank).max() else 0
  book = book_of(history, need_and_merit(), best + 1, Case.new())
  Console.print("{shape}: {history.size} precedents, {book.contradictions().size} pairs")

  var verdicts = List<Bool>(), ids = List<Text>()
  for leaning in Leaning.all {
    verdicts.push(keeps_up_with_listing("  proposing, {leaning.name}", book, () => {
      ids = book.propose(leaning: leaning).map(entry => entry.id)
    }))
  }

  verdicts.push(keeps_up_with_listing("  settling {ids.size}", book, () => {
    var settled = copy book
    _ = settled.settle("Audit", ids)
  }))

  not verdicts.has(false)
}

fn main() -> u8 {
  size = size_argument(default: 6000)
  verdicts = [
    is_quick("careless", careless(size)),
    is_quick("banded", banded(size)),
    is_quick("backward", backward(size)),
    is_quick("outranked", outranked(size)),
  ]

  if verdicts.has(false) { 1 } else { 0 }
}
