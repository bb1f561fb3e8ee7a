// The lowest and highest grades that precedent allows a case.

import json { Json }
import ./holding { Holdings }
import ./lists { follows_order_of }
import ./strength { Strength }

// One end of the grades that are allowed.
pub data Bound is Json {
  grade: Text,
  // The grade's position, where 0 is the worst. Compare bounds by this, and not by their names.
  rank: Size,
  // The ids of all the precedents that set this bound, oldest first. There are none if the bound
  // rules out no grade.
  binding: List<Text>,
}

// If a case lies between precedents that contradict each other, `lowest` is above `highest`, and no
// grade is allowed.
pub data Bounds is Json {
  lowest: Bound,
  highest: Bound,
  // The grades from `lowest` up to `highest`.
  allowed: List<Text>,
}

Bounds is Shown {
  fn text(self) -> Text {
    range = "at least {@lowest}, at most {@highest}"
    if @allowed.is_empty() { "{range}, so no grade is allowed" } else { range }
  }
}

Bound is Shown {
  fn text(self) -> Text {
    if @binding.is_empty() { @grade } else { "{@grade} (by {@binding.join(", ")})" }
  }
}

// Returns the best rank among the precedents that are no stronger than a case, and cites them.
pub fn lower_bound(holdings: Holdings, strength: Strength) -> (Size, List<Text>) {
  claim every _, holding in holdings {
    if strength.dominates(holding.strength) { holding.rank <= result.0 }
  }

  claim result.1.is_empty() == (result.0 == 0)
  claim follows_order_of(holdings, result.1)
  claim every id: Text {
    result.1.has(id)
      == (result.0 > 0
        and holdings.get(id) is some(holding)
        and holding.rank == result.0
        and strength.dominates(holding.strength))
  }

  var rank: Size = 0, binding = List<Text>()
  for id, holding in holdings {
    if holding.rank == 0 or holding.rank < rank { continue }
    if not strength.is_at_least(holding.strength) { continue }
    if holding.rank > rank { binding.clear() }
    rank = holding.rank
    binding.push(id)
  }

  (rank, binding)
}

// Returns the worst rank among the precedents that are at least as strong as a case, and cites
// them. If there are none, that's the rank of the best grade.
pub fn upper_bound(holdings: Holdings, strength: Strength, best: Size) -> (Size, List<Text>) {
  claim every _, holding in holdings {
    if holding.strength.dominates(strength) { holding.rank >= result.0 }
  }

  claim result.0 <= best and result.1.is_empty() == (result.0 == best)
  claim follows_order_of(holdings, result.1)
  claim every id: Text {
    result.1.has(id)
      == (result.0 < best
        and holdings.get(id) is some(holding)
        and holding.rank == result.0
        and holding.strength.dominates(strength))
  }

  var rank = best, binding = List<Text>()
  for id, holding in holdings {
    if holding.rank == best or holding.rank > rank { continue }
    if not holding.strength.is_at_least(strength) { continue }
    if holding.rank < rank { binding.clear() }
    rank = holding.rank
    binding.push(id)
  }

  (rank, binding)
}
