// What a casebook keeps of the levels that its precedents use, so that those that are only declared
// cost a precedent nothing. It makes no difference to any answer.

import ./positions { Positions }

// The terms for each factor, in the order of the factors.
pub type Vocabulary = List<Terms>

pub data Terms {
  // For each level in use, by its position, the levels that it's at least as good as. The factor
  // can't share its own sets, or it could no longer be in a caller's `const`.
  levels: Map<Size, Frozen<Positions>> = Map(),
}
