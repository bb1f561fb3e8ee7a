// Large histories of cases that differ in need and merit, where more of each is better.

import precedent { Case, Casebook, Factor, Precedent }

// A past case, and the rank of its grade.
pub data Past { id: Text, need: Int, merit: Int, rank: Int }

pub type History = List<Past>

// Returns `size` pairs: F0, F1 and so on with the `high` rank, and H0, H1 and so on with the `low`.
// Each H contradicts `width` Fs, starting with its own, and there's no other contradiction.
pub fn band(size: Int, width: Int, high: Int, low: Int) -> History {
  var history = History()
  for at in 0..size {
    history.push(Past { id: "F{at}", need: at, merit: -at, rank: high })
    history.push(Past { id: "H{at}", need: at + width - 1, merit: -at, rank: low })
  }

  history
}

// Cases that are all just alike.
pub fn crowd(name: Str, size: Int, need: Int, merit: Int, rank: Int) -> History {
  List.filled_by(size, at => Past { id: "{name}{at}", need, merit, rank })
}

pub fn need_and_merit() -> List<Factor> {
  [Factor.higher_is_better("need"), Factor.higher_is_better("merit")]
}

// Every case has the same `facts` for any factors other than need and merit.
pub fn book_of(history: History, factors: [Factor], grade_count: Int, facts: Case) -> Casebook {
  grades = List.filled_by(grade_count, rank => "grade {rank}")
  precedents = history.map(past => Precedent {
    id: past.id,
    case: facts.number("need", past.need).number("merit", past.merit),
    grade: grades[past.rank],
  })

  Casebook.restore(factors, grades, precedents, [])
}
