// Why a call is rejected. Each failure prints as a sentence that can be shown to a reviewer.

// The factors or the grades don't describe an order.
pub type InvalidSetup =
  | no_levels(factor: Text)
  | repeated_level(factor: Text, level: Text)
  // Each of these levels is ranked above the next, and the last above the first.
  | circular_ranking(factor: Text, levels: List<Text>)

InvalidSetup is Shown {
  fn text(self) -> Text {
    match self {
      :no_levels(factor) => "the factor '{factor}' has no levels"
      :repeated_level(factor, level) => "the factor '{factor}' ranks '{level}' twice"
      :circular_ranking(factor, levels) =>
        "the factor '{factor}' ranks levels in a circle: {quoted(levels)}"
    }
  }
}

// A case doesn't fit the factors.
pub type InvalidCase =
  | wrong_kind(factor: Text, expected: Text)
  | unknown_level(factor: Text, level: Text)
  | unknown_tag(factor: Text, tag: Text)

InvalidCase is Shown {
  fn text(self) -> Text {
    match self {
      :wrong_kind(factor, expected) => "the factor '{factor}' needs {expected}"
      :unknown_level(factor, level) => "the factor '{factor}' has no level '{level}'"
      :unknown_tag(factor, tag) => "the factor '{factor}' has no tag '{tag}'"
    }
  }
}

fn quoted(names: [Text]) -> Text { names.map(name => "'{name}'").join(", ") }
