// Explains how a case differs from a precedent, and so whether it's bound by it.

import json { Json }
import ./case { Case, Value }
import ./factor { merits_keep_order }
import ./holding { Holding }
import ./lists { comes_before, follows_order_of }
import ./rubric { Rubric }
import ./strength { Strength }
import ./vocabulary { Vocabulary }

// How a case stands against a precedent, on one factor or on all of them. If it's `incomparable`,
// neither is at least as strong as the other.
pub type Standing = equal | stronger | weaker | incomparable

Standing is Json

// A factor on which a case isn't equal to a precedent.
pub data Difference is Json {
  factor: Text,
  standing: Standing,
  value: Value,
  precedent_value: Value,
}

// How a case compares with the precedent that has this id and grade.
pub data Comparison is Json {
  id: Text,
  grade: Text,
  standing: Standing,
  // These are in the order of the factors.
  differences: List<Difference>,
}

Difference is Shown {
  fn text(self) -> Text {
    "{@standing.name} on {@factor} ({@value.describe()} vs {@precedent_value.describe()})"
  }
}

Comparison is Shown {
  fn text(self) -> Text {
    verdict = match @standing {
      :equal => "equal to {@id}, so exactly {@grade}"
      :stronger => "stronger than {@id}, so at least {@grade}"
      :weaker => "weaker than {@id}, so at most {@grade}"
      :incomparable => "not bound by {@id}, which got {@grade}"
    }

    if @differences.is_empty() { return verdict }
    "{verdict}: {@differences.map(difference => "{difference}").join(", ")}"
  }
}

table standing_of(is_at_least: Bool, is_at_most: Bool) -> Standing {
  true  | true  => :equal
  true  | false => :stronger
  false | true  => :weaker
  false | false => :incomparable
}

pub fn compare_with(
  rubric: Rubric,
  vocabulary: Vocabulary,
  case: Case,
  strength: Strength,
  holding: Holding,
) -> Comparison {
  proved require rubric.has_strength(case, strength, vocabulary)
  proved require holding.is_enrolled(rubric, vocabulary)
  claim describes(result, rubric, case, holding)

  precedent = holding.precedent
  differences = differences_from(rubric, vocabulary, case, strength, holding)
  standing =
    standing_of(strength.is_at_least(holding.strength), holding.strength.is_at_least(strength))
  Comparison { id: precedent.id, grade: precedent.grade, standing, differences }
}

fn differences_from(
  rubric: Rubric,
  vocabulary: Vocabulary,
  case: Case,
  strength: Strength,
  holding: Holding,
) -> List<Difference> {
  proved require rubric.has_strength(case, strength, vocabulary)
  proved require holding.is_enrolled(rubric, vocabulary)
  claim are_the_differences(result, rubric, case, holding.precedent.case)

  past = holding.precedent.case
  var differences = List<Difference>()
  for at, merit in strength.merits {
    invariant every each in differences {
      is_difference(each, rubric, case, past)
        and rubric.factors.position(each.factor) is some(i)
        and i < at
    }

    invariant every i in 0..at {
      is_tied(rubric, rubric.factors.key_at(i), case, past)
        or any each in differences { each.factor == rubric.factors.key_at(i) }
    }

    invariant follows_order_of(rubric.factors, differences.map(each => each.factor))

    factor = rubric.factors.key_at(at)
    other = holding.strength.merits[at]
    proof merits_keep_order(
      rubric.factors.value_at(at),
      vocabulary[at],
      case.values[factor],
      merit,
      past.values[factor],
      other,
    )
    proof merits_keep_order(
      rubric.factors.value_at(at),
      vocabulary[at],
      past.values[factor],
      other,
      case.values[factor],
      merit,
    )
    standing = standing_of(merit.is_at_least(other), other.is_at_least(merit))
    if standing == :equal { continue }
    differences.push(Difference {
      factor,
      standing,
      value: case.values[factor],
      precedent_value: past.values[factor],
    })
  }

  differences
}

// Whether this names the precedent, and says rightly which is the stronger and how they differ.
pub spec fn describes(
  comparison: Comparison,
  rubric: Rubric,
  case: Case,
  holding: Holding,
) -> Bool {
  precedent = holding.precedent
  comparison.id == precedent.id
    and comparison.grade == precedent.grade
    and (comparison.standing is :equal | :stronger) == rubric.is_as_strong(case, precedent.case)
    and (comparison.standing is :equal | :weaker) == rubric.is_as_strong(precedent.case, case)
    and are_the_differences(comparison.differences, rubric, case, precedent.case)
}

// Whether these are all the factors on which two cases aren't equal, in the order of the factors.
spec fn are_the_differences(
  differences: [Difference],
  rubric: Rubric,
  case: Case,
  past: Case,
) -> Bool {
  opaque
  (every each in differences { is_difference(each, rubric, case, past) })
    and follows_order_of(rubric.factors, differences.map(each => each.factor))
    and every name, _ in rubric.factors {
      is_tied(rubric, name, case, past) or any each in differences { each.factor == name }
    }
}

// Whether this quotes both cases' values, which aren't equal, and says rightly which is the better.
spec fn is_difference(difference: Difference, rubric: Rubric, case: Case, past: Case) -> Bool {
  opaque
  Difference { factor: name, standing, value, precedent_value } = difference
  rubric.factors.get(name) is some(factor)
    and case.values.get(name) == value
    and past.values.get(name) == precedent_value
    and standing != :equal
    and (standing == :stronger) == factor.is_no_worse(value, precedent_value)
    and (standing == :weaker) == factor.is_no_worse(precedent_value, value)
}

spec fn is_tied(rubric: Rubric, name: Str, case: Case, past: Case) -> Bool {
  opaque
  rubric.factors.get(name) is some(factor)
    and case.values.get(name) is some(value)
    and past.values.get(name) is some(past_value)
    and factor.is_no_worse(value, past_value)
    and factor.is_no_worse(past_value, value)
}

pub proof fn descriptions_are_same(
  a: Comparison,
  b: Comparison,
  rubric: Rubric,
  case: Case,
  holding: Holding,
) {
  require describes(a, rubric, case, holding), describes(b, rubric, case, holding)

  claim identical(a, b)

  past = holding.precedent.case
  differences_carry_over(a.differences, b.differences, rubric, case, past)
  differences_carry_over(b.differences, a.differences, rubric, case, past)
  same_members_sorted(
    a.differences,
    b.differences,
    (x, y) => comes_before(rubric.factors, x.factor, y.factor),
  )
}

proof fn differences_carry_over(
  ours: [Difference],
  theirs: [Difference],
  rubric: Rubric,
  case: Case,
  past: Case,
) {
  require are_the_differences(ours, rubric, case, past),
    are_the_differences(theirs, rubric, case, past)

  claim every a in ours {
    any b in theirs { identical(a, b) }
  }
}
