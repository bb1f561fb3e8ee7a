// The lowest and highest grades that precedent allows a case.

import json { Json }
import ./holding { Holdings }
import ./lineup { is_ascending, is_lined_up, is_lineup }
import ./lists { follows_order_of }
import ./strength { Strength }

// One end of the grades that are allowed.
pub data Bound is Json {
  grade: Text,
  // The grade's position, where 0 is the worst. Compare bounds by this, and not by their names.
  rank: Size,
  // The ids of all the precedents that set this bound, oldest first. There are none if the bound
  // rules out no grade.
  binding: List<Text>,
}

// If a case lies between precedents that contradict each other, `lowest` is above `highest`, and no
// grade is allowed.
pub data Bounds is Json {
  lowest: Bound,
  highest: Bound,
  // The grades from `lowest` up to `highest`.
  allowed: List<Text>,
}

Bounds is Shown {
  fn text(self) -> Text {
    range = "at least {@lowest}, at most {@highest}"
    if @allowed.is_empty() { "{range}, so no grade is allowed" } else { range }
  }
}

Bound is Shown {
  fn text(self) -> Text {
    if @binding.is_empty() { @grade } else { "{@grade} (by {@binding.join(", ")})" }
  }
}

// Returns the best rank among a lineup's precedents that are equal to a case or weaker, and cites
// them. It makes the fewest comparisons if the best grades come first.
pub fn lower_bound(holdings: Holdings, lineup: [Size], strength: Strength) -> (Size, List<Text>) {
  proved require is_lineup(lineup, holdings)
  claim every at in lineup {
    if strength.dominates(holdings.value_at(at).strength) { holdings.value_at(at).rank <= result.0 }
  }

  claim result.1.is_empty() == (result.0 == 0)
  claim follows_order_of(holdings, result.1)
  claim every id: Text {
    result.1.has(id)
      == (result.0 > 0
        and is_lined_up(id, lineup, holdings)
        and holdings.get(id) is some(holding)
        and holding.rank == result.0
        and strength.dominates(holding.strength))
  }

  var rank: Size = 0, binding = List<Size>()
  binding.reserve(lineup.size)
  for done, at in lineup {
    invariant is_ascending(binding) and binding.is_empty() == (rank == 0)
    invariant every each in lineup[..done] {
      if strength.dominates(holdings.value_at(each).strength) {
        holdings.value_at(each).rank <= rank
      }
    }

    invariant every each: Size {
      binding.has(each)
        == (rank > 0
          and lineup[..done].has(each)
          and holdings.value_at(each).rank == rank
          and strength.dominates(holdings.value_at(each).strength))
    }

    holding = holdings.value_at(at)
    if holding.rank == 0 or holding.rank < rank { continue }
    if not strength.is_at_least(holding.strength) { continue }
    if holding.rank > rank { binding.clear() }
    rank = holding.rank
    binding.push(at)
  }

  (rank, cite(holdings, binding))
}

// Returns the worst rank among a lineup's precedents that are at least as strong as a case, and
// cites them. If there are none, that's the rank of the best grade. It makes the fewest comparisons
// if the worst grades come first.
pub fn upper_bound(
  holdings: Holdings,
  lineup: [Size],
  strength: Strength,
  best: Size,
) -> (Size, List<Text>) {
  proved require is_lineup(lineup, holdings)
  claim every at in lineup {
    if holdings.value_at(at).strength.dominates(strength) { holdings.value_at(at).rank >= result.0 }
  }

  claim result.0 <= best and result.1.is_empty() == (result.0 == best)
  claim follows_order_of(holdings, result.1)
  claim every id: Text {
    result.1.has(id)
      == (result.0 < best
        and is_lined_up(id, lineup, holdings)
        and holdings.get(id) is some(holding)
        and holding.rank == result.0
        and holding.strength.dominates(strength))
  }

  var rank = best, binding = List<Size>()
  binding.reserve(lineup.size)
  for done, at in lineup {
    invariant is_ascending(binding) and binding.is_empty() == (rank == best)
    invariant every each in lineup[..done] {
      if holdings.value_at(each).strength.dominates(strength) {
        holdings.value_at(each).rank >= rank
      }
    }

    invariant every each: Size {
      binding.has(each)
        == (rank < best
          and lineup[..done].has(each)
          and holdings.value_at(each).rank == rank
          and holdings.value_at(each).strength.dominates(strength))
    }

    holding = holdings.value_at(at)
    if holding.rank == best or holding.rank > rank { continue }
    if not holding.strength.is_at_least(strength) { continue }
    if holding.rank < rank { binding.clear() }
    rank = holding.rank
    binding.push(at)
  }

  (rank, cite(holdings, binding))
}

// Ids are only copied once a bound is final. Thousands of precedents may have set a looser one on
// the way, and an answer mustn't keep the room that they took.
fn cite(holdings: Holdings, positions: [Size]) -> List<Text> {
  proved require every at in positions { at < holdings.size }
  claim if is_ascending(positions) { follows_order_of(holdings, result) }
  claim every id: Text { result.has(id) == is_lined_up(id, positions, holdings) }

  positions.map(at => copy holdings.key_at(at))
}
