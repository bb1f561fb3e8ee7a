// What a casebook keeps of the levels and tags that its precedents use, so that those that are only
// declared cost a precedent nothing. It makes no difference to any answer.
//
// Asking about a case only reads the vocabulary. A precedent is enrolled as it comes into force,
// which adds its values: `enroll` goes from Casebook through Holding and Rubric to each Factor.
// Nothing is ever taken out, but a removal may start the whole vocabulary again.

import ./case { Value }
import ./positions { Positions }

// The terms for each factor, in the order of the factors.
pub type Vocabulary = List<Terms>

pub data Terms {
  // For each level in use, by its position, the levels that it's at least as good as. The factor
  // can't share its own sets, or it could no longer be in a caller's `const`.
  levels: Map<Size, Frozen<Positions>> = Map(),
  // A tag's number is its position here, so the numbers in use are close together.
  tags: Set<Text> = Set(),
}

// Tags that aren't enrolled all share the next number. No precedent has any of them, so that's
// enough to compare a new case with a precedent.
pub fn Terms.new_tag_number(self) -> Size { @tags.size }

pub spec fn Terms.number_of(self, tag: Str) -> Int { @tags.position(tag) else @tags.size }

// Whether each of a value's tags has a number of its own.
pub spec fn Terms.knows(self, value: Value) -> Bool {
  if value is :tags(tags) {
    every tag in tags { @tags.has(tag) }
  }
}

pub spec fn Terms.keeps_numbers_of(self, earlier: Terms) -> Bool {
  every tag in earlier.tags { @tags.position(tag) == earlier.tags.position(tag) }
}
