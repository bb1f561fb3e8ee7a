// Enters all of a sitting's decisions in one step.

part of precedent

// Makes a list of decisions, which become the newest precedents, in the list's order. All of them
// are refused if any is outside the bounds as they stand now, or if two contradict each other. A
// sitting overrules nothing, so use `decide` for a decision that has to.
pub fn Casebook.enter_sitting(edit self, decisions: [Precedent])
    fails InvalidId | InvalidEntry | SittingRefusal {
  sitting = @new_holdings(decisions)
  outside = @out_of_bounds(sitting)
  if not outside.is_empty() { fail :outside_bounds(outside) }

  // Two decisions can each be within the bounds, and yet contradict each other.
  pairs = find_contradictions(sitting)
  if not pairs.is_empty() { fail :contradicts_itself(pairs) }

  for id, holding in sitting { @holdings[id] = holding }
}

fn Casebook.new_holdings(self, decisions: [Precedent]) -> Holdings fails InvalidId | InvalidEntry {
  var sitting = Holdings()
  for decision in decisions {
    id = decision.id
    @check_free(id)
    if sitting.has(id) { fail :repeated_id(id) }
    sitting[id] = @holding_of(decision) catch reason { fail :does_not_fit(id, reason) }
  }

  sitting
}

fn Casebook.out_of_bounds(self, sitting: Holdings) -> List<OutOfBounds> {
  var outside = List<OutOfBounds>()
  for id, holding in sitting {
    contradicts = @contradicted_at(holding.strength, holding.rank)
    if not contradicts.is_empty() { outside.push(OutOfBounds { id, contradicts }) }
  }

  outside
}
