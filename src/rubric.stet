// The factors and the grades that a casebook uses. Every case and grade is checked here on its way
// in.

import ./case { Case }
import ./errors { InvalidCase, InvalidSetup }
import ./factor { Factor, merit_carries_over, merits_keep_order }
import ./lists { has_no_repeats }
import ./strength { Merit, Strength }
import ./vocabulary { Terms, Vocabulary }

// The grades go from worst to best. A grade's position among them is called its rank.
pub type Rubric { pub readonly factors: Map<Text, Factor>, pub readonly grades: Set<Text> }
  where grades.size > 0

pub fn Rubric.new(factors: [Factor], grades: [Text]) -> Rubric fails InvalidSetup {
  claim succeeds == is_valid_setup(factors, grades)
  claim if succeeds { result.is_made_of(factors, grades) }

  var by_name = Map<Text, Factor>(), worst_to_best = Set<Text>()
  for factor in factors {
    if by_name.put(factor.name, factor) is not none { fail :repeated_factor(factor.name) }
  }

  for grade in grades {
    if not worst_to_best.add(grade) { fail :repeated_grade(grade) }
  }

  if worst_to_best.is_empty() { fail :no_grades }
  Rubric { factors: by_name, grades: worst_to_best }
}

pub fn Rubric.rank_of(self, grade: Str) -> Size fails InvalidCase {
  @grades.position(grade) else fail :unknown_grade(grade)
}

pub fn Rubric.best_rank(self) -> Size { @grades.size - 1 }

pub fn Rubric.empty_vocabulary(self) -> Vocabulary {
  claim @has_vocabulary(result)

  List.filled(@factors.size, Terms {})
}

pub fn Rubric.strength_of(self, case: Case, vocabulary: Vocabulary) -> Strength fails InvalidCase {
  proved require @has_vocabulary(vocabulary)
  claim succeeds == @accepts(case)
  claim if succeeds { @has_strength(case, result, vocabulary) }
  claim if fails reason { @fault_in(case) == reason }

  // A value that was ignored would look as if it had been weighed.
  for name, _ in case.values {
    if not @factors.has(name) { fail :unknown_factor(name) }
  }

  var merits = List<Merit>()
  for at in 0..@factors.size {
    name = @factors.key_at(at)
    value = case.values.get(name) else fail :missing_factor(name)
    merits.push(@factors.value_at(at).merit_of(value, vocabulary[at]))
  }

  Strength { merits }
}

// Adds a new precedent's values to the vocabulary, and brings its strength up to date.
pub fn Rubric.enroll(self, case: Case, edit strength: Strength, edit vocabulary: Vocabulary) {
  proved require @has_vocabulary(vocabulary), @has_strength(case, strength, vocabulary)
  claim @has_vocabulary(vocabulary) and @keeps_strengths(vocabulary, old vocabulary)
  claim @has_strength(case, strength, vocabulary) and @is_known(case, vocabulary)

  for at in 0..@factors.size {
    // There's still one merit and one set of terms for each factor.
    invariant strength.merits.size == @factors.size and vocabulary.size == @factors.size

    // Each merit stays right under its factor's terms, and the values so far are known to them.
    invariant every i in 0..@factors.size {
      @factors.value_at(i).has_terms(vocabulary[i])
        and vocabulary[i].keeps_numbers_of((old vocabulary)[i])
        and case.values.get(@factors.key_at(i)) is some(value)
        and @factors.value_at(i).has_merit(value, strength.merits[i], vocabulary[i])
        and (i >= at or vocabulary[i].knows(value))
    }

    value = case.values[@factors.key_at(at)]
    @factors.value_at(at).enroll(value, edit strength.merits[at], edit vocabulary[at])
  }

  proof strengths_carry_over(self, old vocabulary, vocabulary)
}

// Whether there's a grade, and no grade or factor's name is repeated.
pub spec fn is_valid_setup(factors: [Factor], grades: [Text]) -> Bool {
  not grades.is_empty()
    and has_no_repeats(grades)
    and has_no_repeats(factors.map(factor => factor.name))
}

// Whether the rubric has just these factors, each under its own name, and just these grades.
pub spec fn Rubric.is_made_of(self, factors: [Factor], grades: [Text]) -> Bool {
  @grades.keys() == grades and @factors.size == factors.size and every at, factor in factors {
    @factors.key_at(at) == factor.name and identical(@factors.value_at(at), factor)
  }
}

// Whether a case has a fitting value for every factor, and no other values.
pub spec fn Rubric.accepts(self, case: Case) -> Bool {
  (every name, _ in case.values { @factors.has(name) }) and every name, factor in @factors {
    case.values.get(name) is some(value) and factor.accepts(value)
  }
}

// The first thing that's wrong with a case.
pub spec fn Rubric.fault_in(self, case: Case) -> InvalidCase? {
  opaque
  given = case.values.keys()
  if given.find_where(name => not @factors.has(name)) is some(at) {
    return :unknown_factor(given[at])
  }

  names = @factors.keys()
  first = names[try names.find_where(name => not @accepts_for(name, case))]
  value = case.values.get(first) else return :missing_factor(first)
  @factors[first].fault_in(value)
}

spec fn Rubric.accepts_for(self, name: Str, case: Case) -> Bool {
  @factors.get(name) is some(factor)
    and case.values.get(name) is some(value)
    and factor.accepts(value)
}

// What "at least as strong" means, in terms of the values that the reviewer gave.
pub spec fn Rubric.is_as_strong(self, case: Case, other: Case) -> Bool {
  opaque
  every name, factor in @factors {
    case.values.get(name) is some(a)
      and other.values.get(name) is some(b)
      and factor.is_no_worse(a, b)
  }
}

pub spec fn Rubric.has_vocabulary(self, vocabulary: Vocabulary) -> Bool {
  opaque
  vocabulary.size == @factors.size
    and every at in 0..@factors.size { @factors.value_at(at).has_terms(vocabulary[at]) }
}

pub spec fn Rubric.has_strength(
  self,
  case: Case,
  strength: Strength,
  vocabulary: Vocabulary,
) -> Bool {
  opaque
  strength.merits.size == @factors.size
    and vocabulary.size == @factors.size
    and every at in 0..@factors.size {
      case.values.get(@factors.key_at(at)) is some(value)
        and @factors.value_at(at).has_merit(value, strength.merits[at], vocabulary[at])
    }
}

// Whether each of a case's tags has a number of its own, as a precedent's do.
pub spec fn Rubric.is_known(self, case: Case, vocabulary: Vocabulary) -> Bool {
  opaque
  vocabulary.size == @factors.size and every at in 0..@factors.size {
    case.values.get(@factors.key_at(at)) is some(value) and vocabulary[at].knows(value)
  }
}

// Whether any precedent's strength under an earlier vocabulary is still right under a later one.
pub spec fn Rubric.keeps_strengths(self, later: Vocabulary, earlier: Vocabulary) -> Bool {
  every case: Case {
    every strength: Strength {
      if @has_strength(case, strength, earlier) and @is_known(case, earlier) {
        @has_strength(case, strength, later) and @is_known(case, later)
      }
    }
  }
}

proof fn strengths_carry_over(rubric: Rubric, earlier: Vocabulary, later: Vocabulary) {
  require later.size == earlier.size,
    every at, terms in later { terms.keeps_numbers_of(earlier[at]) }

  claim rubric.keeps_strengths(later, earlier)
}

pub proof fn strengths_keep_order(
  rubric: Rubric,
  vocabulary: Vocabulary,
  a: Case,
  of_a: Strength,
  b: Case,
  of_b: Strength,
) {
  about rubric.has_strength(a, of_a, vocabulary), rubric.has_strength(b, of_b, vocabulary)

  require rubric.has_strength(a, of_a, vocabulary), rubric.has_strength(b, of_b, vocabulary)
  require rubric.is_known(a, vocabulary) or rubric.is_known(b, vocabulary)

  claim of_a.dominates(of_b) == rubric.is_as_strong(a, b)

  factors = rubric.factors
  prove every at in 0..factors.size {
    of_a.merits[at].dominates(of_b.merits[at]) == factors.value_at(at)
      .is_no_worse(a.values[factors.key_at(at)], b.values[factors.key_at(at)])
  } by {
    name = factors.key_at(at)
    merits_keep_order(
      factors.value_at(at),
      vocabulary[at],
      a.values[name],
      of_a.merits[at],
      b.values[name],
      of_b.merits[at],
    )
  }
}

pub proof fn strength_is_transitive(rubric: Rubric, high: Case, middle: Case, low: Case) {
  about rubric.is_as_strong(high, middle), rubric.is_as_strong(middle, low)

  require rubric.is_as_strong(high, middle), rubric.is_as_strong(middle, low)

  claim rubric.is_as_strong(high, low)
}
