// Explains how a case differs from a precedent, and so whether it's bound by it.

import json { Json }
import ./case { Case, Value }
import ./holding { Holding }
import ./rubric { Rubric }
import ./strength { Strength }

// How a case stands against a precedent, on one factor or on all of them. If it's `incomparable`,
// neither is at least as strong as the other.
pub type Standing = equal | stronger | weaker | incomparable

// A factor on which a case isn't equal to a precedent.
pub data Difference is Json {
  factor: Text,
  standing: Standing,
  value: Value,
  precedent_value: Value,
}

// How a case compares with the precedent that has this id and grade.
pub data Comparison is Json {
  id: Text,
  grade: Text,
  standing: Standing,
  // These are in the order of the factors.
  differences: List<Difference>,
}

Difference is Shown {
  fn text(self) -> Text {
    "{@standing.name} on {@factor} ({@value.describe()} vs {@precedent_value.describe()})"
  }
}

Comparison is Shown {
  fn text(self) -> Text {
    verdict = match @standing {
      :equal => "equal to {@id}, so exactly {@grade}"
      :stronger => "stronger than {@id}, so at least {@grade}"
      :weaker => "weaker than {@id}, so at most {@grade}"
      :incomparable => "not bound by {@id}, which got {@grade}"
    }

    if @differences.is_empty() { return verdict }
    "{verdict}: {@differences.map(difference => "{difference}").join(", ")}"
  }
}

table standing_of(is_at_least: Bool, is_at_most: Bool) -> Standing {
  true  | true  => :equal
  true  | false => :stronger
  false | true  => :weaker
  false | false => :incomparable
}

pub fn compare_with(
  rubric: Rubric,
  case: Case,
  strength: Strength,
  holding: Holding,
) -> Comparison {
  proved require rubric.has_strength(case, strength)
  proved require rubric.has_strength(holding.precedent.case, holding.strength)
  claim describes(result, rubric, case, holding)

  precedent = holding.precedent
  var differences = List<Difference>()
  for at, merit in strength.merits {
    other = holding.strength.merits[at]
    standing = standing_of(merit.is_at_least(other), other.is_at_least(merit))
    if standing == :equal { continue }
    factor = rubric.factors.key_at(at)
    differences.push(Difference {
      factor,
      standing,
      value: case.values[factor],
      precedent_value: precedent.case.values[factor],
    })
  }

  standing =
    standing_of(strength.is_at_least(holding.strength), holding.strength.is_at_least(strength))
  Comparison { id: precedent.id, grade: precedent.grade, standing, differences }
}

// Whether this names the precedent, and says rightly which is the stronger.
pub spec fn describes(
  comparison: Comparison,
  rubric: Rubric,
  case: Case,
  holding: Holding,
) -> Bool {
  precedent = holding.precedent
  comparison.id == precedent.id
    and comparison.grade == precedent.grade
    and (comparison.standing is :equal | :stronger) == rubric.is_as_strong(case, precedent.case)
    and (comparison.standing is :equal | :weaker) == rubric.is_as_strong(precedent.case, case)
}
