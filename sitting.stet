// Enters all of a sitting's decisions in one step.

part of precedent

// Makes a list of decisions, which become the newest precedents, in the list's order. All of them
// are refused if any is outside the bounds as they stand now, or if two contradict each other. A
// sitting overrules nothing, so use `decide` for a decision that has to.
pub fn Casebook.enter_sitting(edit self, decisions: [Precedent])
    fails InvalidId | InvalidEntry | SittingRefusal {
  claim succeeds == (old self).can_enter(decisions)
  claim if succeeds {
    identical(@precedents(), (old self).precedents() + decisions)
  } else {
    identical(self, old self)
  }

  claim identical(@archive, old @archive)

  // No sitting adds a contradiction.
  claim every stronger, _ in @holdings {
    every weaker, _ in @holdings {
      if @fared_worse(stronger, weaker) { (old self).fared_worse(stronger, weaker) }
    }
  }

  // A refusal is for the first faulty entry, and bounds only count if there is none.
  claim if fails InvalidId(reason) { @first_fault(decisions) == :bad_id(reason) }
  claim if fails InvalidEntry(reason) { @first_fault(decisions) == :bad_entry(reason) }
  claim if fails { (fails SittingRefusal(_)) == @can_record_all(decisions) }

  // A refusal names every decision that's outside the bounds, or else every contradictory pair.
  claim if fails :outside_bounds(entries) {
    not entries.is_empty() and @names_all_outside(entries, decisions)
  }

  claim if fails :contradicts_itself(named) {
    not named.is_empty()
      and (every each in decisions { @is_within_bounds(each) })
      and named.strictly_sorted((a, b) => is_earlier_pair(a, b, decisions.map(each => each.id)))
      and every pair: Contradiction { named.has(pair) == is_pair_of(pair, decisions, @rubric) }
  }

  var sitting = @new_holdings(decisions)
  outside = @out_of_bounds(decisions)
  if not outside.is_empty() { fail :outside_bounds(outside) }

  // Two decisions can each be within the bounds, and yet contradict each other.
  pairs = find_contradictions(sitting)
  proof pairs_go_by_decisions(self, sitting, decisions, pairs)
  proof pairs_follow_the_list(self, sitting, decisions, pairs)
  if not pairs.is_empty() { fail :contradicts_itself(pairs) }

  enroll_all(edit sitting, @rubric, edit @vocabulary)
  append(edit @holdings, sitting)
  proof sitting_comes_last(old self, sitting, decisions, self)
  proof sitting_does_no_harm(old self, sitting, decisions, self)
}

// These have a vocabulary of their own, since a refusal has to leave the casebook's alone. So their
// strengths can only be compared with each other.
fn Casebook.new_holdings(self, decisions: [Precedent]) -> Holdings fails InvalidId | InvalidEntry {
  claim succeeds == @can_record_all(decisions)
  claim if succeeds { @are_holdings_of(result, decisions) }

  var sitting = Holdings(), vocabulary = @rubric.empty_vocabulary()
  for at, decision in decisions {
    invariant @rubric.has_vocabulary(vocabulary) and sitting.size == at
    invariant every i in 0..at { identical(sitting.value_at(i).precedent, decisions[i]) }
    invariant every key, each in sitting {
      each.precedent.id == key and each.is_enrolled(@rubric, vocabulary)
    }

    invariant @can_record_all(decisions[..at]) and @first_fault(decisions[..at]) is none

    proof fault_stays_first(self, decisions, at + 1)
    id = decision.id
    @check_free(id)
    if sitting.has(id) { fail :repeated_id(id) }
    var holding = Holding.of(decision, @rubric, vocabulary) catch reason {
      fail :does_not_fit(id, reason)
    }

    holding.enroll(@rubric, edit vocabulary)
    sitting[id] = holding
  }

  sitting
}

fn Casebook.out_of_bounds(self, decisions: [Precedent]) -> List<OutOfBounds> {
  proved require every each in decisions { fits(each, @rubric) }
  claim @names_all_outside(result, decisions)

  var outside = List<OutOfBounds>()
  for at, decision in decisions {
    // Each decision so far has an entry exactly if it's outside the bounds.
    invariant @names_all_outside(outside, decisions[..at])

    id = decision.id
    contradicts = @contradicted_by(decision.case, decision.grade) catch _ { never }
    proof one_more_is_checked(self, outside, decisions, at, OutOfBounds { id, contradicts })
    if not contradicts.is_empty() { outside.push(OutOfBounds { id, contradicts }) }
  }

  outside
}
