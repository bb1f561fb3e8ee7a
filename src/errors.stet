// Why a call is rejected. Each failure prints as a sentence that can be shown to a reviewer.

import json { Json }
import ./contradictions { Contradiction }

// The factors or the grades don't describe an order.
pub type InvalidSetup =
  | no_grades
  | repeated_grade(grade: Text)
  | repeated_factor(factor: Text)
  | no_levels(factor: Text)
  | repeated_level(factor: Text, level: Text)
  // Each of these levels is ranked above the next, and the last above the first.
  | circular_ranking(factor: Text, levels: List<Text>)

InvalidSetup is Shown {
  fn text(self) -> Text {
    match self {
      :no_grades => "there has to be at least one grade"
      :repeated_grade(grade) => "the grade '{grade}' is listed twice"
      :repeated_factor(factor) => "two factors are named '{factor}'"
      :no_levels(factor) => "the factor '{factor}' has no levels"
      :repeated_level(factor, level) => "the factor '{factor}' ranks '{level}' twice"
      :circular_ranking(factor, levels) =>
        "the factor '{factor}' ranks levels in a circle: {quoted(levels)}"
    }
  }
}

// A case doesn't fit the factors, or its grade isn't one of the grades.
pub type InvalidCase =
  | unknown_grade(grade: Text)
  | unknown_factor(factor: Text)
  | missing_factor(factor: Text)
  | wrong_kind(factor: Text, expected: Text)
  | unknown_level(factor: Text, level: Text)
  | unknown_tag(factor: Text, tag: Text)

InvalidCase is Shown {
  fn text(self) -> Text {
    match self {
      :unknown_grade(grade) => "there is no grade '{grade}'"
      :unknown_factor(factor) => "there is no factor '{factor}'"
      :missing_factor(factor) => "the case has no value for the factor '{factor}'"
      :wrong_kind(factor, expected) => "the factor '{factor}' needs {expected}"
      :unknown_level(factor, level) => "the factor '{factor}' has no level '{level}'"
      :unknown_tag(factor, tag) => "the factor '{factor}' has no tag '{tag}'"
    }
  }
}

// The id for a new case or a settlement is already in use, or an id doesn't name a precedent that's
// in force.
pub type InvalidId = taken(id: Text) | not_in_force(id: Text)

InvalidId is Shown {
  fn text(self) -> Text {
    match self {
      :taken(id) => "there is already a case '{id}'"
      :not_in_force(id) => "no precedent '{id}' is in force"
    }
  }
}

// A stored precedent, in force or overruled, can't be restored, or a sitting's decision is faulty.
pub type InvalidEntry =
  // The id comes twice, in one list or across both.
  | repeated_id(id: Text)
  | does_not_fit(id: Text, reason: InvalidCase)

InvalidEntry is Shown {
  fn text(self) -> Text {
    match self {
      :repeated_id(id) => "the precedent '{id}' is listed twice"
      :does_not_fit(id, reason) => "the precedent '{id}' doesn't fit the setup: {reason}"
    }
  }
}

// Precedent doesn't allow a decision.
pub type Refusal =
  // It contradicts these precedents, and doesn't overrule them.
  | contradicts(ids: List<Text>)
  // It would overrule a precedent that it doesn't contradict.
  | needless_overruling(id: Text)

Refusal is Shown {
  fn text(self) -> Text {
    match self {
      :contradicts(ids) => "the decision contradicts {quoted(ids)}, which it doesn't overrule"
      :needless_overruling(id) => "the decision can't overrule '{id}', which it doesn't contradict"
    }
  }
}

// These precedents, oldest first, can't be removed as redundant, since they aren't marked now.
pub type RemovalRefusal = not_redundant(ids: List<Text>)

RemovalRefusal is Shown {
  fn text(self) -> Text {
    match self {
      :not_redundant([id]) => "the removal names '{id}', which isn't marked redundant"
      :not_redundant(ids) => "the removal names {quoted(ids)}, which aren't marked redundant"
    }
  }
}

// A proposal can't keep all of the protected precedents, since these two contradict each other.
pub type InvalidProtection = protects_contradiction(pair: Contradiction)

InvalidProtection is Shown {
  fn text(self) -> Text {
    match self {
      :protects_contradiction(pair) => "two protected precedents contradict each other: {pair}"
    }
  }
}

// A settlement sets aside too little, or too much.
pub type SettlementRefusal =
  // Both of these would stay.
  | leaves_contradiction(pair: Contradiction)
  // It would set aside a precedent that contradicts none that stays.
  | needless_setting_aside(id: Text)

SettlementRefusal is Shown {
  fn text(self) -> Text {
    match self {
      :leaves_contradiction(pair) => "the settlement leaves a contradiction: {pair}"
      :needless_setting_aside(id) =>
        "the settlement can't set aside '{id}', which contradicts no precedent that stays"
    }
  }
}

// A sitting's decision, and the precedents that it contradicts, oldest first.
pub data OutOfBounds is Json { id: Text, contradicts: List<Text> }

OutOfBounds is Shown {
  fn text(self) -> Text { "'{@id}' contradicts {quoted(@contradicts)}" }
}

// Precedent doesn't allow a sitting.
pub type SittingRefusal =
  // These decisions are outside the bounds as they stood when it opened.
  | outside_bounds(decisions: List<OutOfBounds>)
  // All of its decisions are within those bounds, but these pairs of them contradict each other.
  | contradicts_itself(pairs: List<Contradiction>)

SittingRefusal is Shown {
  fn text(self) -> Text {
    match self {
      :outside_bounds(decisions) => "the sitting goes outside the bounds: {listed(decisions)}"
      :contradicts_itself(pairs) => "the sitting contradicts itself: {listed(pairs)}"
    }
  }
}

fn listed<T: Shown>(faults: [T]) -> Text { faults.map(fault => "{fault}").join("; ") }

fn quoted(names: [Text]) -> Text { names.map(name => "'{name}'").join(", ") }
