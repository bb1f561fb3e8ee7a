// Finds the fewest precedents whose going leaves no contradiction.
//
// Contradiction is a partial order: if A fared worse than B, and B worse than C, then A fared worse
// than C. So the most precedents that can stay together are a largest antichain of that order.

part proposal_proof

import ./antichain { are_leaders, follows_each, is_antichain, is_no_higher, leaders_of }
import ./chain_cover { Order, is_above, is_order }
import ./contradictions {
  Contradiction, find_contradictions, is_contradiction, is_listed_before, is_unfair,
}
import ./errors { InvalidProtection }
import ./holding { Holding, Holdings }
import ./redundancy { is_transitive }

// Which to choose when several sets are smallest: the one that leaves every case's bounds highest,
// or lowest.
pub type Leaning = lenient | strict

// Returns the ids of a smallest set that has no protected precedent.
pub fn fewest_to_set_aside(holdings: Holdings, protected: Set<Text>, leaning: Leaning) -> Set<Text>
    fails InvalidProtection {
  proved require is_transitive(holdings)
  claim if fails :protects_contradiction(pair) {
    is_contradiction(pair, holdings) and protected.has(pair.stronger) and protected.has(pair.weaker)
  }

  claim if fails :protects_contradiction(pair) {
    every other: Contradiction {
      if is_contradiction(other, holdings)
          and protected.has(other.stronger)
          and protected.has(other.weaker) {
        not is_listed_before(other, pair, holdings)
      }
    }
  }

  claim if succeeds {
    is_remedy(result.keys(), holdings, protected.keys()) and are_at_fault(result, holdings)
  }

  claim if succeeds {
    every other: List<Text> {
      if is_remedy(other, holdings, protected.keys()) {
        is_as_good_a_remedy(result, other, holdings, leaning)
      }
    }
  }

  pairs = find_contradictions(holdings)
  forced = forced_out(pairs, protected)
  proof pairs_force_out(holdings, pairs, protected, forced)
  order = order_of(holdings, pairs, forced, leaning)
  leaders = leaders_of(order)

  var ids = Set<Text>()
  for at in 0..holdings.size {
    invariant every id in ids { holdings.has(id) }
    invariant every i in 0..holdings.size {
      ids.has(holdings.key_at(i))
        == (i < at and (forced.has(holdings.key_at(i)) or leaders[i] != i))
    }

    id = holdings.key_at(at)
    if forced.has(id) or leaders[at] != at { ids.add(id) }
  }

  spec search = Search { holdings, protected, forced, leaning, order, leaders, ids }
  proof search_finds_remedy(search)
  prove every other: List<Text> {
    if is_remedy(other, holdings, protected.keys()) {
      is_as_good_a_remedy(ids, other, holdings, leaning)
    }
  } by {
    search_finds_best(search, other)
  }

  ids
}

// Returns the precedents that have to go because they contradict a protected one.
fn forced_out(pairs: [Contradiction], protected: Set<Text>) -> Set<Text> fails InvalidProtection {
  claim if fails :protects_contradiction(pair) {
    pairs.find_where(each => protected.has(each.stronger) and protected.has(each.weaker))
        is some(at)
      and pairs[at] == pair
  }

  claim if succeeds { are_forced_by(result, pairs, protected) }

  var forced = Set<Text>()
  for at, pair in pairs {
    invariant are_forced_by(forced, pairs[..at], protected)

    if protected.has(pair.stronger) and protected.has(pair.weaker) {
      fail :protects_contradiction(pair)
    }

    if protected.has(pair.stronger) { forced.add(pair.weaker) }
    if protected.has(pair.weaker) { forced.add(pair.stronger) }
  }

  forced
}

// Orders the precedents, by their positions. Of each pair, the one that the leaning would rather
// keep is above the other. A precedent that's forced out is in no pair, and so nor is one that's
// protected.
fn order_of(
  holdings: Holdings,
  pairs: [Contradiction],
  forced: Set<Text>,
  leaning: Leaning,
) -> Order {
  proved require every pair: Contradiction { pairs.has(pair) == is_contradiction(pair, holdings) }
  claim is_order_of(result, holdings, forced, leaning)

  var order = List.filled(holdings.size, List<Size>())
  for pair in pairs {
    if forced.has(pair.stronger) or forced.has(pair.weaker) { continue }
    stronger = holdings.position(pair.stronger) else never
    weaker = holdings.position(pair.weaker) else never

    // It's the weaker that got the higher grade.
    match leaning {
      :lenient => order[stronger].push(weaker)
      :strict => order[weaker].push(stronger)
    }
  }

  proof pairs_give_order(holdings, pairs, forced, leaning, order)
  order
}

pub spec fn clash(a: Holding, b: Holding) -> Bool { is_unfair(a, b) or is_unfair(b, a) }

// Whether these contradict each other, and the leaning would rather keep the first.
pub spec fn is_preferred(high: Holding, low: Holding, leaning: Leaning) -> Bool {
  match leaning {
    :lenient => is_unfair(low, high)
    :strict => is_unfair(high, low)
  }
}

// Whether none of these is protected, and their going leaves no contradiction.
pub spec fn is_remedy(ids: [Text], holdings: Holdings, protected: [Text]) -> Bool {
  (every id in protected { not ids.has(id) }) and every id, holding in holdings {
    every other_id, other in holdings {
      if is_unfair(holding, other) { ids.has(id) or ids.has(other_id) }
    }
  }
}

// Whether each of these is in force, and contradicts a precedent that isn't among them.
pub spec fn are_at_fault(ids: Set<Text>, holdings: Holdings) -> Bool {
  every id in ids {
    holdings.get(id) is some(holding)
      and any other_id, other in holdings { not ids.has(other_id) and clash(holding, other) }
  }
}

// Whether these are fewer than the others, or as many and more to the leaning's liking.
pub spec fn is_as_good_a_remedy(
  ids: Set<Text>,
  others: [Text],
  holdings: Holdings,
  leaning: Leaning,
) -> Bool {
  opaque
  ids.size < others.size
    or (ids.size == others.size and keeps_preferred(ids.keys(), others, holdings, leaning))
}

// Whether each precedent that stays under just one of two lists can be paired with one that stays
// under the other, so that the first list's is the preferred one.
pub spec fn keeps_preferred(
  ours: [Text],
  theirs: [Text],
  holdings: Holdings,
  leaning: Leaning,
) -> Bool {
  opaque
  every id, holding in holdings {
    (if ours.has(id) and not theirs.has(id) {
      any kept_id, kept in holdings {
        not ours.has(kept_id) and is_preferred(kept, holding, leaning)
      }
    })
      and if theirs.has(id) and not ours.has(id) {
        any kept_id, kept in holdings {
          not theirs.has(kept_id) and is_preferred(holding, kept, leaning)
        }
      }
  }
}
