// Finds the fewest precedents whose going leaves no contradiction.
//
// Contradiction is a partial order: if A fared worse than B, and B worse than C, then A fared worse
// than C. So the most precedents that can stay together are a largest antichain of that order.

import ./antichain { leaders_of }
import ./chain_cover { Order }
import ./contradictions { Contradiction, find_contradictions }
import ./errors { InvalidProtection }
import ./holding { Holdings }

// Which to choose when several sets are smallest: the one that leaves every case's bounds highest,
// or lowest.
pub type Leaning = lenient | strict

// Returns the ids of a smallest set that has no protected precedent.
pub fn fewest_to_set_aside(holdings: Holdings, protected: Set<Text>, leaning: Leaning) -> Set<Text>
    fails InvalidProtection {
  pairs = find_contradictions(holdings)
  forced = forced_out(pairs, protected)
  leaders = leaders_of(order_of(holdings, pairs, forced, leaning))

  var ids = Set<Text>()
  for at in 0..holdings.size {
    id = holdings.key_at(at)
    if forced.has(id) or leaders[at] != at { ids.add(id) }
  }

  ids
}

// Returns the precedents that have to go because they contradict a protected one.
fn forced_out(pairs: [Contradiction], protected: Set<Text>) -> Set<Text> fails InvalidProtection {
  var forced = Set<Text>()
  for pair in pairs {
    if protected.has(pair.stronger) and protected.has(pair.weaker) {
      fail :protects_contradiction(pair)
    }

    if protected.has(pair.stronger) { forced.add(pair.weaker) }
    if protected.has(pair.weaker) { forced.add(pair.stronger) }
  }

  forced
}

// Orders the precedents, by their positions. Of each pair, the one that the leaning would rather
// keep is above the other. A precedent that's forced out is in no pair, and so nor is one that's
// protected.
fn order_of(
  holdings: Holdings,
  pairs: [Contradiction],
  forced: Set<Text>,
  leaning: Leaning,
) -> Order {
  var order = List.filled(holdings.size, List<Size>())
  for pair in pairs {
    if forced.has(pair.stronger) or forced.has(pair.weaker) { continue }
    stronger = holdings.position(pair.stronger) else panic("each pair is in force")
    weaker = holdings.position(pair.weaker) else panic("each pair is in force")

    // It's the weaker that got the higher grade.
    match leaning {
      :lenient => order[stronger].push(weaker)
      :strict => order[weaker].push(stronger)
    }
  }

  order
}
