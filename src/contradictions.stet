// Finds precedents that can't both be right.

import json { Json }
import ./holding { Holding, Holdings }
import ./lineup { is_ascending, is_lined_up, is_lineup }
import ./lists { comes_before }

// The ids of two precedents. `stronger` is at least as strong as `weaker` on every factor, and
// perhaps only its equal, but it got a lower grade.
pub data Contradiction is Json { stronger: Text, weaker: Text }

Contradiction is Shown {
  fn text(self) -> Text {
    "{@stronger} is at least as strong as {@weaker}, but got a lower grade"
  }
}

// It's inline because an audit calls it for every pair of precedents.
pub inline fn fared_unfairly(holding: Holding, other: Holding) -> Bool {
  holding.rank < other.rank and holding.strength.is_at_least(other.strength)
}

pub fn find_contradictions(holdings: Holdings) -> List<Contradiction> {
  claim every pair: Contradiction { result.has(pair) == is_contradiction(pair, holdings) }
  claim are_in_order(result, holdings)

  var found = List<Contradiction>()
  for stronger, holding in holdings {
    invariant are_in_order(found, holdings)
    invariant every pair: Contradiction {
      found.has(pair) == (is_contradiction(pair, holdings) and not _rest.has(pair.stronger))
    }

    spec earlier = found
    for weaker, other in holdings {
      invariant are_in_order(found, holdings)
      invariant every pair: Contradiction {
        found.has(pair)
          == (earlier.has(pair)
            or (is_contradiction(pair, holdings)
              and pair.stronger == stronger
              and not _rest.has(pair.weaker)))
      }

      if fared_unfairly(holding, other) { found.push(Contradiction { stronger, weaker }) }
    }
  }

  found
}

pub fn first_contradiction(holdings: Holdings, lineup: [Size]) -> Contradiction? {
  proved require is_lineup(lineup, holdings), is_ascending(lineup)
  claim if result is some(pair) {
    is_contradiction(pair, holdings)
      and is_lined_up(pair.stronger, lineup, holdings)
      and is_lined_up(pair.weaker, lineup, holdings)
  } else {
    every stronger in lineup {
      every weaker in lineup {
        not is_unfair(holdings.value_at(stronger), holdings.value_at(weaker))
      }
    }
  }

  claim if result is some(pair) {
    every other: Contradiction {
      if is_contradiction(other, holdings) and is_listed_before(other, pair, holdings) {
        not is_lined_up(other.stronger, lineup, holdings)
          or not is_lined_up(other.weaker, lineup, holdings)
      }
    }
  }

  for done, stronger in lineup {
    invariant every i in 0..done {
      every weaker in lineup {
        not is_unfair(holdings.value_at(lineup[i]), holdings.value_at(weaker))
      }
    }

    holding = holdings.value_at(stronger)
    for weaker in lineup {
      if fared_unfairly(holding, holdings.value_at(weaker)) {
        return Contradiction {
          stronger: holdings.key_at(stronger),
          weaker: holdings.key_at(weaker),
        }
      }
    }
  }

  none
}

pub spec fn is_unfair(stronger: Holding, weaker: Holding) -> Bool {
  stronger.strength.dominates(weaker.strength) and stronger.rank < weaker.rank
}

pub spec fn is_contradiction(pair: Contradiction, holdings: Holdings) -> Bool {
  holdings.get(pair.stronger) is some(stronger)
    and holdings.get(pair.weaker) is some(weaker)
    and is_unfair(stronger, weaker)
}

// Whether these are in order of the stronger's age and then the weaker's, and so none is repeated.
pub spec fn are_in_order(pairs: [Contradiction], holdings: Holdings) -> Bool {
  every later in 0..pairs.size {
    every earlier in 0..later { is_listed_before(pairs[earlier], pairs[later], holdings) }
  }
}

pub spec fn is_listed_before(
  first: Contradiction,
  second: Contradiction,
  holdings: Holdings,
) -> Bool {
  comes_before(holdings, first.stronger, second.stronger)
    or (first.stronger == second.stronger and comes_before(holdings, first.weaker, second.weaker))
}

pub proof fn pairs_are_same(
  ours: [Contradiction],
  theirs: [Contradiction],
  holdings: Holdings,
  others: Holdings,
) {
  require holdings.keys() == others.keys(),
    every pair: Contradiction { ours.has(pair) == theirs.has(pair) }
  require are_in_order(ours, holdings), are_in_order(theirs, others)

  claim identical(ours, theirs)

  prove every id: Text { holdings.position(id) == others.position(id) }
}
