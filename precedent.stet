// Treats past decisions as rules: a case that's at least as strong as an earlier one, on every
// factor, must fare at least as well. There are no weights and no formula.

pub module

// This file makes a casebook and records its history. Each other job has a part of its own.
part deciding, queries, removing, restoring, settling, sitting

// These parts are only for the prover.
part definitions, laws, settling_laws, sitting_laws, vocabulary_laws

// The claims only cover calls that return, so no index or sum may be left to fail at run time.
must only panic explicitly

import ./src/bounds { lower_bound, upper_bound }
import ./src/case
import ./src/comparison { compare_with, describes, descriptions_are_same }
import ./src/contradictions {
  are_in_order, fared_unfairly, find_contradictions, first_contradiction, is_contradiction,
  is_listed_before, pairs_are_same,
}
import ./src/errors
import ./src/factor
import ./src/holding {
  Holding, Holdings, enroll_all, agree_on, append, compare_alike, has_scattered_tags,
  have_same_precedents, is_appended, take_out,
}
import ./src/lineup { Lineups, is_lined_up, is_lineup, leaves_out, line_up, line_up_all }
import ./src/lists { comes_before, follows_order_of, has_no_repeats }
import ./src/proposal {
  are_at_fault, fewest_to_set_aside, is_as_good_a_remedy, is_preferred, is_remedy, keeps_preferred,
}
import ./src/redundancy {
  are_twins, find_redundant, is_implied, marks_are_unique, marks_carry_over,
}
import ./src/report
import ./src/rubric { Rubric, is_valid_setup }
import ./src/strength { Strength }
import ./src/vocabulary { Vocabulary }

pub type Factor = factor.Factor
pub type Value = case.Value
pub type Case = case.Case
pub type Precedent = holding.Precedent
pub type Overruled = holding.Overruled
pub type Bound = bounds.Bound
pub type Bounds = bounds.Bounds
pub type Standing = comparison.Standing
pub type Difference = comparison.Difference
pub type Comparison = comparison.Comparison
pub type Contradiction = contradictions.Contradiction
pub type Leaning = proposal.Leaning
pub type Misgrade = report.Misgrade
pub type SetAside = report.SetAside
pub type InvalidSetup = errors.InvalidSetup
pub type InvalidCase = errors.InvalidCase
pub type InvalidId = errors.InvalidId
pub type InvalidEntry = errors.InvalidEntry
pub type InvalidProtection = errors.InvalidProtection
pub type Refusal = errors.Refusal
pub type RemovalRefusal = errors.RemovalRefusal
pub type SettlementRefusal = errors.SettlementRefusal
pub type OutOfBounds = errors.OutOfBounds
pub type SittingRefusal = errors.SittingRefusal

// The factors and grades of one kind of request, and the precedents for it.
pub type Casebook {
  rubric: Rubric,
  vocabulary: Vocabulary,
  holdings: Holdings,
  archive: Map<Text, Overruled>,
  // Each `overruled_by` in the archive, so that checking an id needn't search it.
  overrulers: Set<Text>,
}
  claim @rubric.has_vocabulary(@vocabulary)
  // Each precedent is applied with the facts and the grade that it was recorded with.
  claim every id, holding in @holdings {
    holding.precedent.id == id and holding.is_enrolled(@rubric, @vocabulary)
  }
  // An overruled precedent never comes back into force.
  claim every id, entry in @archive { entry.precedent.id == id and not @holdings.has(id) }
  claim every _, entry in @archive { fits(entry.precedent, @rubric) }
  // `overrulers` depends only on the archive, even in its order.
  claim every id: Text {
    @overrulers.has(id) == any _, entry in @archive { entry.overruled_by == id }
  }
  claim @overrulers.keys() == overrulers_of(@archive.values())
  claim every method { identical(@rubric, old @rubric) }
  // The record of overrulings only grows, and no new case gets an id that it mentions.
  claim every method {
    every id, entry in old @archive { identical(@archive.get(id), entry) }
  }
  claim every method {
    every id, _ in @holdings {
      if (old self).archive_mentions(id) { agree_on(@holdings, old @holdings, id) }
    }
  }

// Returns a casebook with no precedents. List the grades from worst to best.
pub fn Casebook.new(factors: [Factor], grades: [Text]) -> Casebook fails InvalidSetup {
  claim succeeds == is_valid_setup(factors, grades)
  claim if succeeds {
    result.holdings.is_empty()
      and result.archive.is_empty()
      and result.rubric.is_made_of(factors, grades)
  }

  setup = Rubric.new(factors, grades)
  Casebook {
    vocabulary: setup.empty_vocabulary(),
    rubric: setup,
    holdings: Map(),
    archive: Map(),
    overrulers: Set(),
  }
}

// Records a case that was decided in the past, even if it contradicts others. For a new decision,
// use `decide`.
pub fn Casebook.record_past(edit self, id: Str, case: Case, grade: Str)
    fails InvalidCase | InvalidId {
  claim succeeds == (old self).can_record(id, case, grade)
  claim if succeeds { @holds(id, case, grade) } else { identical(self, old self) }
  claim every other: Text { other == id or @has_kept(old self, other) }
  claim if succeeds { @holdings.keys() == (old @holdings).keys() + [id] }
  claim identical(@archive, old @archive)

  @holdings[id] = @enroll(@new_holding(id, case, grade))
}

fn Casebook.new_holding(self, id: Str, case: Case, grade: Str) -> Holding
    fails InvalidCase | InvalidId {
  @check_free(id)
  Holding.of(Precedent { id, case, grade }, @rubric, @vocabulary)
}

fn Casebook.check_free(self, id: Str) fails InvalidId {
  if @holdings.has(id) or @archive.has(id) or @overrulers.has(id) { fail :taken(id) }
}

fn Casebook.check_in_force(self, ids: [Text]) fails InvalidId {
  if ids.first_where(id => not @holdings.has(id)) is some(id) { fail :not_in_force(id) }
}

// Adds the values of a holding that's coming into force to the vocabulary. A refusal has to change
// nothing, so this follows every check.
fn Casebook.enroll(edit self, take holding: Holding) -> Holding {
  proved require holding.is_made_with(@rubric, @vocabulary)
  claim identical(result.precedent, old holding.precedent)
    and result.is_enrolled(@rubric, @vocabulary)

  holding.enroll(@rubric, edit @vocabulary)
  holding
}
