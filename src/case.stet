// The facts of a case, as its reviewer states them.

import json { Json }

// A case's value on one factor.
pub type Value = number(Int) | flag(Bool) | level(Text) | tags(List<Text>)

Value is Json

// Returns the value as an explanation shows it. If Value were `Shown`, it would need a line for
// each format that a caller might store a case in.
pub fn Value.describe(self) -> Text {
  match self {
    :number(number) => "{number}"
    :flag(flag) => if flag { "yes" } else { "no" }
    :level(level) => level
    :tags(tags) => "[{tags.join(", ")}]"
  }
}

// A value for each factor, by the factor's name. Build one as in
// `Case.new().number("income", 900).flag("insured", false)`. Each of those calls replaces any value
// that the factor had, so they also make a variation on an existing case.
pub data Case is Json { values: Map<Text, Value> }

// Returns a case that has no values yet.
pub fn Case.new() -> Case {
  claim result.values.is_empty()

  Case { values: Map() }
}

// Returns this case with a value for a `higher_is_better` or `lower_is_better` factor.
pub fn Case.number(take self, factor: Str, number: Int) -> Case {
  claim result.is_revision_of(old self, factor, :number(number))

  @with_value(factor, :number(number))
}

// Returns this case with a value for a `yes_is_better` or `no_is_better` factor.
pub fn Case.flag(take self, factor: Str, flag: Bool) -> Case {
  claim result.is_revision_of(old self, factor, :flag(flag))

  @with_value(factor, :flag(flag))
}

// Returns this case with a value for a `ranked` or `partly_ranked` factor.
pub fn Case.level(take self, factor: Str, level: Str) -> Case {
  claim result.is_revision_of(old self, factor, :level(level))

  @with_value(factor, :level(level))
}

// Returns this case with a value for a `more_tags_are_better` or `fewer_tags_are_better` factor.
pub fn Case.tags(take self, factor: Str, tags: [Text]) -> Case {
  claim result.is_revision_of(old self, factor, :tags(tags))

  @with_value(factor, :tags(tags))
}

// Returns this case with a value for a factor of any kind.
pub fn Case.with_value(take self, factor: Str, take value: Value) -> Case {
  claim result.is_revision_of(old self, factor, old value)

  @values[factor] = value
  self
}

// Whether this has the value for the factor, and is otherwise the same as an earlier case.
pub spec fn Case.is_revision_of(self, earlier: Case, factor: Str, value: Value) -> Bool {
  @values.get(factor) == value and every other: Text {
    other == factor or @values.get(other) == earlier.values.get(other)
  }
}
