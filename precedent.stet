// Treats past decisions as rules: a case that's at least as strong as an earlier one, on every
// factor, must fare at least as well. There are no weights and no formula.

pub module

part laws

import ./src/bounds { lower_bound, upper_bound }
import ./src/case
import ./src/errors
import ./src/factor
import ./src/holding { Holding, Holdings }
import ./src/rubric { Rubric }

pub type Factor = factor.Factor
pub type Value = case.Value
pub type Case = case.Case
pub type Precedent = holding.Precedent
pub type Bound = bounds.Bound
pub type Bounds = bounds.Bounds
pub type InvalidSetup = errors.InvalidSetup
pub type InvalidCase = errors.InvalidCase
pub type InvalidId = errors.InvalidId

// The factors and grades of one kind of request, and the precedents for it.
pub type Casebook { rubric: Rubric, holdings: Holdings }
  // Each precedent is applied with the facts and the grade that it was recorded with.
  claim every id, holding in @holdings {
    holding.precedent.id == id
      and @rubric.has_strength(holding.precedent.case, holding.strength)
      and @rubric.grades.position(holding.precedent.grade) == holding.rank
  }

// Returns a casebook with no precedents. List the grades from worst to best.
pub fn Casebook.new(factors: [Factor], grades: [Text]) -> Casebook fails InvalidSetup {
  claim if succeeds {
    result.holdings.is_empty() and result.rubric.grades.keys() == grades
  }

  Casebook { rubric: Rubric.new(factors, grades), holdings: Map() }
}

// Records a case that was decided in the past, even if it contradicts others.
pub fn Casebook.record_past(edit self, id: Str, case: Case, grade: Str)
    fails InvalidCase | InvalidId {
  claim if succeeds { @holds(id, case, grade) } else { identical(self, old self) }
  claim every other: Text {
    other == id or identical(@holdings.get(other), (old @holdings).get(other))
  }

  @holdings[id] = @new_holding(id, case, grade)
}

fn Casebook.new_holding(self, id: Str, case: Case, grade: Str) -> Holding
    fails InvalidCase | InvalidId {
  if @holdings.has(id) { fail InvalidId.taken(id) }
  Holding {
    strength: @rubric.strength_of(case),
    rank: @rubric.rank_of(grade),
    precedent: Precedent { id, case, grade },
  }
}

// Returns the precedents in force, oldest first.
pub fn Casebook.precedents(self) -> List<Precedent> {
  @holdings.map((_, holding) => holding.precedent)
}

// Returns the lowest and highest grades that precedent allows a case, and cites what binds it.
pub fn Casebook.bounds(self, case: Case) -> Bounds fails InvalidCase {
  claim succeeds == @rubric.accepts(case)
  claim if succeeds {
    @is_lower_bound(result.lowest, case) and @is_upper_bound(result.highest, case)
  }

  claim if succeeds {
    every grade: Text {
      result.allowed.has(grade)
        == (@rubric.grades.position(grade) is some(rank)
          and result.lowest.rank <= rank <= result.highest.rank)
    }
  }

  strength = @rubric.strength_of(case)
  (low, below) = lower_bound(@holdings, strength)
  (high, above) = upper_bound(@holdings, strength, @rubric.best_rank())
  grades = @rubric.grades.keys()
  Bounds {
    lowest: Bound { grade: grades[low], rank: low, binding: below },
    highest: Bound { grade: grades[high], rank: high, binding: above },
    allowed: if low <= high { copy grades[low..=high] } else { [] },
  }
}

// The claims above are written in terms of these definitions.

// Whether this decision is in force.
spec fn Casebook.holds(self, id: Str, case: Case, grade: Str) -> Bool {
  @holdings.get(id) is some(holding)
    and identical(holding.precedent.case, case)
    and holding.precedent.grade == grade
}

// No precedent that the case is as strong as did better than the bound, and those that did just as
// well are cited. Only the worst grade goes without a citation.
spec fn Casebook.is_lower_bound(self, bound: Bound, case: Case) -> Bool {
  @rubric.grades.position(bound.grade) == bound.rank
    and bound.binding.is_empty() == (bound.rank == 0)
    and (every id in bound.binding { @holdings.has(id) })
    and every id, holding in @holdings {
      if @rubric.is_as_strong(case, holding.precedent.case) {
        holding.rank <= bound.rank
          and bound.binding.has(id) == (holding.rank == bound.rank and bound.rank > 0)
      } else {
        not bound.binding.has(id)
      }
    }
}

// No precedent that's as strong as the case did worse than the bound, and those that did just as
// well are cited. Only the best grade goes without a citation.
spec fn Casebook.is_upper_bound(self, bound: Bound, case: Case) -> Bool {
  best = @rubric.grades.size - 1
  @rubric.grades.position(bound.grade) == bound.rank
    and bound.binding.is_empty() == (bound.rank == best)
    and (every id in bound.binding { @holdings.has(id) })
    and every id, holding in @holdings {
      if @rubric.is_as_strong(holding.precedent.case, case) {
        holding.rank >= bound.rank
          and bound.binding.has(id) == (holding.rank == bound.rank and bound.rank < best)
      } else {
        not bound.binding.has(id)
      }
    }
}
