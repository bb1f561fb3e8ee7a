// Asks what the precedents say about a case, or about each other. Nothing here changes a casebook.

part of precedent

// Returns the lowest and highest grades that precedent allows a case, and cites what binds it.
pub fn Casebook.bounds(self, case: Case) -> Bounds fails InvalidCase {
  claim succeeds == @rubric.accepts(case)
  claim if succeeds {
    @is_lower_bound(result.lowest, case) and @is_upper_bound(result.highest, case)
  }

  claim if succeeds {
    every grade: Text {
      result.allowed.has(grade)
        == (@rubric.grades.position(grade) is some(rank)
          and result.lowest.rank <= rank <= result.highest.rank)
    }
  }

  claim if succeeds {
    follows_order_of(@holdings, result.lowest.binding)
      and follows_order_of(@holdings, result.highest.binding)
  }

  claim if succeeds {
    every at, grade in result.allowed { @rubric.grades.position(grade) == result.lowest.rank + at }
  }

  all = line_up_all(@holdings)
  prove @is_picked_from(self, all)
  @bounds_at(@rubric.strength_of(case, @vocabulary), all, all)
}

// Returns the bounds under just some of the precedents, which are lined up once for each bound.
fn Casebook.bounds_at(self, strength: Strength, floors: [Size], ceilings: [Size]) -> Bounds {
  proved require is_lineup(floors, @holdings), is_lineup(ceilings, @holdings)
  claim every picked: Casebook {
    every case: Case {
      if picked.is_picked_from(self, floors)
          and picked.is_picked_from(self, ceilings)
          and @rubric.has_strength(case, strength, @vocabulary) {
        picked.are_bounds(result, case)
      }
    }
  }

  (low, below) = lower_bound(@holdings, floors, strength)
  (high, above) = upper_bound(@holdings, ceilings, strength, @rubric.best_rank())
  grades = @rubric.grades.keys()
  Bounds {
    lowest: Bound { grade: grades[low], rank: low, binding: below },
    highest: Bound { grade: grades[high], rank: high, binding: above },
    allowed: if low <= high { copy grades[low..=high] } else { [] },
  }
}

// Says how a case differs from one precedent.
pub fn Casebook.compare(self, case: Case, id: Str) -> Comparison fails InvalidCase | InvalidId {
  claim succeeds == (@rubric.accepts(case) and @holdings.has(id))
  claim if succeeds { describes(result, @rubric, case, @holdings[id]) }

  holding = @holdings.get(id) else fail InvalidId.not_in_force(id)
  compare_with(@rubric, @vocabulary, case, @rubric.strength_of(case, @vocabulary), holding)
}

// Says how a case differs from each precedent in force. Those that differ on the fewest factors
// come first, and among those the oldest.
pub fn Casebook.explain(self, case: Case) -> List<Comparison> fails InvalidCase {
  claim succeeds == @rubric.accepts(case)
  claim if succeeds {
    every each in result {
      @holdings.get(each.id) is some(holding) and describes(each, @rubric, case, holding)
    }
  }

  claim if succeeds {
    every id, _ in @holdings {
      any each in result { each.id == id }
    }
  }

  claim if succeeds {
    every later in 0..result.size {
      every earlier in 0..later { @is_explained_before(result[earlier], result[later]) }
    }
  }

  strength = @rubric.strength_of(case, @vocabulary)
  var comparisons =
    @holdings.map((_, holding) => compare_with(@rubric, @vocabulary, case, strength, holding))
  comparisons.sort_by_int(each => each.differences.size)
  comparisons
}

// Returns the ids of the precedents that this decision would contradict, oldest first. They're the
// ones that `decide` would have to overrule.
pub fn Casebook.contradicted_by(self, case: Case, grade: Str) -> List<Text> fails InvalidCase {
  claim succeeds == (@rubric.accepts(case) and @rubric.grades.has(grade))
  claim if succeeds {
    every id: Text { result.has(id) == @is_contradicted(id, case, grade) }
  }

  claim if succeeds { follows_order_of(@holdings, result) }

  @contradicted_at(@rubric.strength_of(case, @vocabulary), @rubric.rank_of(grade))
}

fn Casebook.contradicted_at(self, strength: Strength, rank: Size) -> List<Text> {
  claim every id: Text {
    result.has(id) == (@holdings.get(id) is some(holding) and holding.forbids(strength, rank))
  }

  claim follows_order_of(@holdings, result)

  var ids = List<Text>()
  for id, holding in @holdings {
    if holding.forbids(strength, rank) { ids.push(id) }
  }

  ids
}

// Returns each pair of precedents in force that contradict each other, in order of the stronger's
// age and then the weaker's. It compares every pair.
pub fn Casebook.contradictions(self) -> List<Contradiction> {
  claim every pair: Contradiction { result.has(pair) == @fared_worse(pair.stronger, pair.weaker) }
  claim are_in_order(result, @holdings)

  find_contradictions(@holdings)
}

// Whether no two precedents in force contradict each other. It stops at the first pair that does.
pub fn Casebook.is_consistent(self) -> Bool {
  claim result == every id, _ in @holdings {
    every other, _ in @holdings { not @fared_worse(id, other) }
  }

  // `first_contradiction` would do, but it's slower to go through a lineup.
  not @holdings.any((_, holding) => @holdings.any((_, other) => fared_unfairly(holding, other)))
}
