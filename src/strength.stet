// The order on cases. Each factor's value is turned into a merit, of which more is always better,
// so the rest of the package needn't know about kinds of factor or their directions.

import bitset { BitSet }

// Scores are totally ordered. Sets of advantages are ordered by inclusion, which is enough to
// represent any partial order.
pub type Merit = score(Int) | advantages(BitSet)

// A case's merit on each factor, in the order of the factors.
pub data Strength { merits: List<Merit> }

pub fn Merit.is_at_least(self, other: Merit) -> Bool {
  claim result == @dominates(other)

  match self {
    :score(mine) => other is :score(theirs) and mine >= theirs
    :advantages(mine) => other is :advantages(theirs) and mine.has_all(theirs)
  }
}

// Whether this is at least as good on every factor. No gain on one makes up for a loss on another.
pub fn Strength.is_at_least(self, other: Strength) -> Bool {
  claim result == @dominates(other)

  if @merits.size != other.merits.size { return false }
  for at, merit in @merits {
    if not merit.is_at_least(other.merits[at]) { return false }
  }

  true
}

pub spec fn Merit.dominates(self, other: Merit) -> Bool {
  match self {
    :score(mine) => other is :score(theirs) and mine >= theirs
    :advantages(mine) => other is :advantages(theirs) and every n: Int {
      if theirs.has(n) { mine.has(n) }
    }
  }
}

pub spec fn Strength.dominates(self, other: Strength) -> Bool {
  opaque
  @merits.size == other.merits.size
    and every at in 0..@merits.size { @merits[at].dominates(other.merits[at]) }
}

pub proof fn dominates_itself(strength: Strength) { claim strength.dominates(strength) }

pub proof fn dominance_is_transitive(high: Strength, middle: Strength, low: Strength) {
  about high.dominates(middle), middle.dominates(low)
  claim if high.dominates(middle) and middle.dominates(low) { high.dominates(low) }
}
