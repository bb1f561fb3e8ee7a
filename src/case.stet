// The facts of a case, as its reviewer states them.

// A case's value on one factor.
pub type Value = number(Int) | flag(Bool) | level(Text) | tags(List<Text>)
