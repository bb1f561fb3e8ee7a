// The order on cases. Each factor's value is turned into a merit, which carries its own order,
// so the rest of the package needn't know about kinds of factor or their directions.

import ./positions { Positions }
import ./tag_set { TagSet }

pub type Merit =
  | score(Int)
  // A level of a partial order, and the levels that it's at least as good as. There may be
  // thousands of those, so all the precedents at that level share one set.
  | level(position: Size, at_or_below: Frozen<Positions>)
  // Sets of advantages are ordered by inclusion, and sets of drawbacks the other way around.
  | advantages(TagSet)
  | drawbacks(TagSet)

// A case's merit on each factor, in the order of the factors.
pub data Strength { merits: List<Merit> }

pub inline fn Merit.is_at_least(self, other: Merit) -> Bool {
  claim result == @dominates(other)

  match self {
    :score(mine) => other is :score(theirs) and mine >= theirs
    :level(_, at_or_below) => other is :level(theirs, _) and at_or_below.has(theirs)
    :advantages(mine) => other is :advantages(theirs) and mine.has_all(theirs)
    :drawbacks(mine) => other is :drawbacks(theirs) and theirs.has_all(mine)
  }
}

// Whether this is at least as good on every factor. No gain on one makes up for a loss on another.
// It's inline because an audit calls it for every pair of precedents.
pub inline fn Strength.is_at_least(self, other: Strength) -> Bool {
  claim result == @dominates(other)

  if @merits.size != other.merits.size { return false }
  for at, merit in @merits {
    // Scores are the commonest merits, and it's faster to test for them first.
    if merit is :score(mine) and other.merits[at] is :score(theirs) {
      if mine < theirs { return false }
    } else if not merit.is_at_least(other.merits[at]) {
      return false
    }
  }

  true
}

pub spec fn Merit.dominates(self, other: Merit) -> Bool {
  match self {
    :score(mine) => other is :score(theirs) and mine >= theirs
    :level(_, at_or_below) => other is :level(theirs, _) and at_or_below.has(theirs)
    :advantages(mine) => other is :advantages(theirs) and mine.includes(theirs)
    :drawbacks(mine) => other is :drawbacks(theirs) and theirs.includes(mine)
  }
}

pub spec fn Strength.dominates(self, other: Strength) -> Bool {
  opaque
  @merits.size == other.merits.size
    and every at in 0..@merits.size { @merits[at].dominates(other.merits[at]) }
}
