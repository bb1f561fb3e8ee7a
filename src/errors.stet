// Why a call is rejected. Each failure prints as a sentence that can be shown to a reviewer.

// The factors or the grades don't describe an order.
pub type InvalidSetup = no_levels(factor: Text) | repeated_level(factor: Text, level: Text)

InvalidSetup is Shown {
  fn text(self) -> Text {
    match self {
      :no_levels(factor) => "the factor '{factor}' has no levels"
      :repeated_level(factor, level) => "the factor '{factor}' ranks '{level}' twice"
    }
  }
}

// A case doesn't fit the factors.
pub type InvalidCase =
  | wrong_kind(factor: Text, expected: Text)
  | unknown_level(factor: Text, level: Text)

InvalidCase is Shown {
  fn text(self) -> Text {
    match self {
      :wrong_kind(factor, expected) => "the factor '{factor}' needs {expected}"
      :unknown_level(factor, level) => "the factor '{factor}' has no level '{level}'"
    }
  }
}
