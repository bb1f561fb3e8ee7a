// Finds precedents that say nothing that the others don't.
//
// A precedent is a floor for the cases above it, and a ceiling for those below. It's redundant only
// if the others do both of those jobs.

import ./holding { Holding, Holdings, compare_alike }
import ./lists { comes_before, follows_order_of }

// Returns the ids of precedents that can all be removed together, and leave none that's redundant.
// `best` is the rank of the best grade.
pub fn find_redundant(holdings: Holdings, best: Size) -> List<Text> {
  proved require every _, holding in holdings { holding.rank <= best }
  proved require is_transitive(holdings)
  claim every id in result { holdings.has(id) }
  claim follows_order_of(holdings, result)
  claim every id, _ in holdings { result.has(id) == is_implied(holdings, id, result, best) }
  claim every id, holding in holdings {
    every older_id, older in holdings {
      if comes_before(holdings, older_id, id) and are_twins(older, holding) { result.has(id) }
    }
  }

  is_marked = mark_redundant(holdings, best)
  var ids = List<Text>()
  for at in 0..holdings.size {
    invariant every id: Text {
      ids.has(id) == (holdings.position(id) is some(i) and i < at and is_marked[i])
    }

    if is_marked[at] { ids.push(holdings.key_at(at)) }
  }

  ids
}

// Once a precedent is marked it can't stand in for another, or twins would both be marked. Going
// from the newest keeps the oldest of them.
fn mark_redundant(holdings: Holdings, best: Size) -> List<Bool> {
  proved require every _, holding in holdings { holding.rank <= best }
  proved require is_transitive(holdings)
  claim result.size == holdings.size
  claim every at in 0..holdings.size { result[at] == is_covered(holdings, at, result, best) }
  claim every at in 0..holdings.size {
    if has_older_twin(holdings, at) { result[at] }
  }

  var is_marked = List.filled(holdings.size, false)
  for at in reverse 0..holdings.size {
    // The older precedents are all still there to stand in.
    invariant every i in 0..at { not is_marked[i] }

    // If a stand-in is marked later, its own stand-ins take over its job.
    invariant every i in at..holdings.size {
      is_marked[i] == is_covered(holdings, i, is_marked, best)
    }

    is_marked[at] = can_be_spared(holdings, at, is_marked, best)
  }

  is_marked
}

fn can_be_spared(holdings: Holdings, at: Size, is_marked: [Bool], best: Size) -> Bool {
  require at < holdings.size, is_marked.size == holdings.size
  claim result == is_covered(holdings, at, is_marked, best)

  holding = holdings.value_at(at)

  // The worst grade is no use as a floor, nor the best as a ceiling.
  var has_floor = holding.rank == 0, has_ceiling = holding.rank == best
  for i in 0..holdings.size {
    invariant has_floor
      == (holding.rank == 0 or any j in 0..i {
        j != at and not is_marked[j] and is_floor(holdings.value_at(j), holding)
      })

    invariant has_ceiling
      == (holding.rank == best or any j in 0..i {
        j != at and not is_marked[j] and is_floor(holding, holdings.value_at(j))
      })

    if has_floor and has_ceiling { break }
    if i == at or is_marked[i] { continue }
    other = holdings.value_at(i)
    has_floor = has_floor or did_as_well_with_no_more(other, holding)
    has_ceiling = has_ceiling or did_as_well_with_no_more(holding, other)
  }

  has_floor and has_ceiling
}

// Whether `weaker` did at least as well with no more strength. Then its floor makes the other's
// needless, and the other's ceiling makes its own needless.
fn did_as_well_with_no_more(weaker: Holding, stronger: Holding) -> Bool {
  claim result == is_floor(weaker, stronger)

  weaker.rank >= stronger.rank and stronger.strength.is_at_least(weaker.strength)
}

// Whether "at least as strong" is transitive here, as it is among precedents that share a rubric.
pub spec fn is_transitive(holdings: Holdings) -> Bool {
  every _, high in holdings {
    every _, middle in holdings {
      every _, low in holdings {
        if high.strength.dominates(middle.strength) and middle.strength.dominates(low.strength) {
          high.strength.dominates(low.strength)
        }
      }
    }
  }
}

pub spec fn is_floor(weaker: Holding, stronger: Holding) -> Bool {
  stronger.strength.dominates(weaker.strength) and weaker.rank >= stronger.rank
}

// Whether two precedents are equally strong, and got the same grade.
pub spec fn are_twins(a: Holding, b: Holding) -> Bool { is_floor(a, b) and is_floor(b, a) }

spec fn has_older_twin(holdings: Holdings, at: Int) -> Bool {
  at < holdings.size and any i in 0..at { are_twins(holdings.value_at(i), holdings.value_at(at)) }
}

// Whether other precedents, that aren't among `removed`, do both of this one's jobs.
pub spec fn is_implied(holdings: Holdings, id: Str, removed: [Text], best: Int) -> Bool {
  holding = holdings.get(id) else return false
  has_floor = any other_id, other in holdings {
    other_id != id and not removed.has(other_id) and is_floor(other, holding)
  }

  has_ceiling = any other_id, other in holdings {
    other_id != id and not removed.has(other_id) and is_floor(holding, other)
  }

  (holding.rank == 0 or has_floor) and (holding.rank == best or has_ceiling)
}

// The same, by positions.
spec fn is_covered(holdings: Holdings, at: Int, is_marked: [Bool], best: Int) -> Bool {
  if not (0 <= at < holdings.size and is_marked.size == holdings.size) { return false }
  holding = holdings.value_at(at)
  has_floor = any i in 0..holdings.size {
    i != at and not is_marked[i] and is_floor(holdings.value_at(i), holding)
  }

  has_ceiling = any i in 0..holdings.size {
    i != at and not is_marked[i] and is_floor(holding, holdings.value_at(i))
  }

  (holding.rank == 0 or has_floor) and (holding.rank == best or has_ceiling)
}

// Whether these are just the precedents that the rest imply, and of twins they're the newer.
spec fn are_marks(ids: [Text], holdings: Holdings, best: Int) -> Bool {
  every id, holding in holdings {
    ids.has(id) == is_implied(holdings, id, ids, best) and every older_id, older in holdings {
      if comes_before(holdings, older_id, id) and are_twins(older, holding) { ids.has(id) }
    }
  }
}

pub proof fn marks_carry_over(holdings: Holdings, others: Holdings, ids: [Text], best: Int) {
  require compare_alike(holdings, others), are_marks(ids, holdings, best)

  claim are_marks(ids, others, best)

  prove every id: Text { holdings.position(id) == others.position(id) }
  prove every id: Text {
    is_implied(holdings, id, ids, best) == is_implied(others, id, ids, best)
  }
}

pub proof fn marks_are_unique(
  holdings: Holdings,
  ours: [Text],
  theirs: [Text],
  best: Int,
  id: Text,
) {
  require is_transitive(holdings),
    are_marks(ours, holdings, best),
    are_marks(theirs, holdings, best)
  require holdings.has(id), ours.has(id), every _, each in holdings { each.rank <= best }

  claim theirs.has(id)

  // Otherwise it's the oldest of its twins, so none of them stands in for it. Whatever does is
  // either kept by the other list too, or has stand-ins of its own there.
  if not theirs.has(id) {
    holding = holdings[id]
    prove every other_id, other in holdings {
      if not ours.has(other_id) { not are_twins(other, holding) }
    }

    prove is_implied(holdings, id, ours, best)
    prove is_implied(holdings, id, theirs, best)
  }
}
