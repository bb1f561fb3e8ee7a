// The terms that a Casebook's claims are written in. Nothing here is built into a program.

part of precedent

// ---- Ids, and what can be recorded ----

spec fn Casebook.is_taken(self, id: Str) -> Bool { @holdings.has(id) or @archive_mentions(id) }

// Whether the record of overrulings has this id, on either side.
spec fn Casebook.archive_mentions(self, id: Str) -> Bool {
  any _, entry in @archive { entry.precedent.id == id or entry.overruled_by == id }
}

// Each `overruled_by` once, in order of first mention.
spec fn overrulers_of(entries: [Overruled]) -> [Text] {
  last = entries.last() else return []
  earlier = overrulers_of(entries[..entries.size - 1])
  if earlier.has(last.overruled_by) { earlier } else { earlier + [last.overruled_by] }
}

spec fn Casebook.first_not_in_force(self, ids: [Text]) -> Text? {
  ids[try ids.find_where(id => not @holdings.has(id))]
}

// Whether the id is free, and the case and the grade fit the rubric.
spec fn Casebook.can_record(self, id: Str, case: Case, grade: Str) -> Bool {
  not @is_taken(id) and @rubric.accepts(case) and @rubric.grades.has(grade)
}

spec fn fits(precedent: Precedent, rubric: Rubric) -> Bool {
  rubric.accepts(precedent.case) and rubric.grades.has(precedent.grade)
}

// The same as `fits`, in terms of the lists that a rubric is made of.
spec fn fits_setup(precedent: Precedent, factors: [Factor], grades: [Text]) -> Bool {
  opaque
  values = precedent.case.values
  grades.has(precedent.grade)
    and (every name, _ in values {
      any factor in factors { factor.name == name }
    })
    and every factor in factors {
      values.get(factor.name) is some(value) and factor.accepts(value)
    }
}

// The first thing that's wrong with a case, or else with its grade.
spec fn Casebook.misfit_in(self, case: Case, grade: Str) -> InvalidCase? {
  if not @rubric.accepts(case) { return @rubric.fault_in(case) }
  if @rubric.grades.has(grade) { none } else { :unknown_grade(grade) }
}

// ---- What a call keeps, and what it changes ----

// Whether this decision is in force.
spec fn Casebook.holds(self, id: Str, case: Case, grade: Str) -> Bool {
  @holdings.get(id) is some(holding)
    and identical(holding.precedent.case, case)
    and holding.precedent.grade == grade
}

// Whether all that's known under this id is as it was in an earlier casebook.
spec fn Casebook.has_kept(self, earlier: Casebook, id: Str) -> Bool {
  identical(@holdings.get(id), earlier.holdings.get(id))
    and identical(@archive.get(id), earlier.archive.get(id))
}

// Whether a precedent that was in force in an earlier casebook has moved to the archive.
spec fn Casebook.has_overruled(self, earlier: Casebook, id: Str, overruled_by: Str) -> Bool {
  not @holdings.has(id)
    and earlier.holdings.get(id) is some(holding)
    and @has_archived(holding.precedent, overruled_by)
}

spec fn Casebook.has_archived(self, precedent: Precedent, overruled_by: Str) -> Bool {
  @archive.get(precedent.id) is some(entry)
    and identical(entry.precedent, precedent)
    and entry.overruled_by == overruled_by
}

// ---- How one casebook compares with another ----

// Whether two casebooks have the same setup, and the same precedents in force, in any order.
spec fn Casebook.has_same_precedents(self, other: Casebook) -> Bool {
  identical(@rubric, other.rubric) and have_same_precedents(@holdings, other.holdings)
}

// Whether their order and their records are the same too, so that only their vocabularies differ.
spec fn Casebook.is_same_as(self, other: Casebook) -> Bool {
  @has_same_precedents(other)
    and @holdings.keys() == other.holdings.keys()
    and identical(@archive, other.archive)
}

// Whether the precedents in force are those of another casebook, in order, except for these. It
// says nothing of either's record of overrulings.
spec fn Casebook.is_rest_of(self, whole: Casebook, ids: [Text]) -> Bool {
  identical(@rubric, whole.rubric)
    and @holdings.keys() == whole.ids_without(ids)
    and every id: Text {
      if ids.has(id) { not @holdings.has(id) } else { agree_on(@holdings, whole.holdings, id) }
    }
}

// The ids of the other precedents in force, oldest first.
spec fn Casebook.ids_without(self, ids: [Text]) -> [Text] {
  @holdings.keys().filter(id => not ids.has(id))
}

// A casebook of just the other precedents in force, with no record of overrulings.
spec fn Casebook.without(self, ids: Set<Text>) -> Casebook {
  opaque

  claim result.is_rest_of(self, ids.keys())

  var holdings = @holdings
  take_out(edit holdings, ids)
  filter_same(@holdings.keys(), id => not ids.has(id), id => not ids.keys().has(id))
  Casebook { rubric: @rubric, vocabulary: @vocabulary, holdings, archive: Map(), overrulers: Set() }
}

// Whether the precedents in force are those of another casebook's lineup, in order of age.
spec fn Casebook.is_picked_from(self, whole: Casebook, lineup: [Size]) -> Bool {
  identical(@rubric, whole.rubric)
    and follows_order_of(whole.holdings, @holdings.keys())
    and every id: Text {
      if is_lined_up(id, lineup, whole.holdings) {
        agree_on(@holdings, whole.holdings, id)
      } else {
        not @holdings.has(id)
      }
    }
}

// ---- Bounds and explanations ----

// All that `bounds` claims of its answer.
spec fn Casebook.are_bounds(self, answer: Bounds, case: Case) -> Bool {
  Bounds { lowest, highest, allowed } = answer
  @is_lower_bound(lowest, case)
    and @is_upper_bound(highest, case)
    and follows_order_of(@holdings, lowest.binding)
    and follows_order_of(@holdings, highest.binding)
    and allowed.size == max(highest.rank - lowest.rank + 1, 0)
    and every at, grade in allowed { @rubric.grades.position(grade) == lowest.rank + at }
}

// No precedent that the case is as strong as did better than the bound, and those that did just as
// well are cited. Only the worst grade goes without a citation.
spec fn Casebook.is_lower_bound(self, bound: Bound, case: Case) -> Bool {
  @rubric.grades.position(bound.grade) == bound.rank
    and bound.binding.is_empty() == (bound.rank == 0)
    and (every id in bound.binding { @holdings.has(id) })
    and every id, holding in @holdings {
      if @rubric.is_as_strong(case, holding.precedent.case) {
        holding.rank <= bound.rank
          and bound.binding.has(id) == (holding.rank == bound.rank and bound.rank > 0)
      } else {
        not bound.binding.has(id)
      }
    }
}

// No precedent that's as strong as the case did worse than the bound, and those that did just as
// well are cited. Only the best grade goes without a citation.
spec fn Casebook.is_upper_bound(self, bound: Bound, case: Case) -> Bool {
  best = @rubric.grades.size - 1
  @rubric.grades.position(bound.grade) == bound.rank
    and bound.binding.is_empty() == (bound.rank == best)
    and (every id in bound.binding { @holdings.has(id) })
    and every id, holding in @holdings {
      if @rubric.is_as_strong(holding.precedent.case, case) {
        holding.rank >= bound.rank
          and bound.binding.has(id) == (holding.rank == bound.rank and bound.rank < best)
      } else {
        not bound.binding.has(id)
      }
    }
}

spec fn have_same_grades(a: Bounds, b: Bounds) -> Bool {
  a.lowest.grade == b.lowest.grade and a.highest.grade == b.highest.grade
}

// Whether the first differs on fewer factors, or on as many and is the older.
spec fn Casebook.is_explained_before(self, first: Comparison, second: Comparison) -> Bool {
  first.differences.size < second.differences.size
    or (first.differences.size == second.differences.size
      and comes_before(@holdings, first.id, second.id))
}

// ---- Contradictions and decisions ----

// Whether one precedent got a lower grade than another, though it's at least as strong.
spec fn Casebook.fared_worse(self, id: Str, other_id: Str) -> Bool {
  holding = @holdings.get(id) else return false
  other = @holdings.get(other_id) else return false
  @rubric.is_as_strong(holding.precedent.case, other.precedent.case) and holding.rank < other.rank
}

// Whether giving this grade to this case would contradict the precedent with this id.
spec fn Casebook.is_contradicted(self, id: Str, case: Case, grade: Str) -> Bool {
  holding = @holdings.get(id) else return false
  rank = @rubric.grades.position(grade) else return false
  (@rubric.is_as_strong(case, holding.precedent.case) and rank < holding.rank)
    or (@rubric.is_as_strong(holding.precedent.case, case) and holding.rank < rank)
}

// Whether a refusal names all that's left to overrule, in order. If nothing is, it has to name the
// first of those overruled that isn't contradicted.
spec fn is_fault_in_overruling(
  reason: Refusal,
  contradicted: Set<Text>,
  overruled: Set<Text>,
) -> Bool {
  match reason {
    :contradicts(left) =>
      not left.is_empty() and left == contradicted.keys().filter(id => not overruled.has(id))
    :needless_overruling(id) => (every each in contradicted { overruled.has(each) })
      and not contradicted.has(id)
      and overruled.position(id) is some(at)
      and every i in 0..at { contradicted.has(overruled.key_at(i)) }
  }
}

// ---- Settlements ----

spec fn Casebook.can_settle(self, ids: [Text]) -> Bool {
  @is_cured_by(ids) and every id in ids { @holdings.has(id) and @is_at_fault(id, ids) }
}

// Whether no contradiction is left once these are gone.
spec fn Casebook.is_cured_by(self, ids: [Text]) -> Bool {
  every stronger, _ in @holdings {
    every weaker, _ in @holdings {
      if @fared_worse(stronger, weaker) { ids.has(stronger) or ids.has(weaker) }
    }
  }
}

// Whether this precedent contradicts one that isn't among those to go.
spec fn Casebook.is_at_fault(self, id: Str, going: [Text]) -> Bool {
  any other, _ in @holdings {
    not going.has(other) and (@fared_worse(id, other) or @fared_worse(other, id))
  }
}

// Whether a refusal names the first contradiction that's left. If none is, it has to name the first
// of those going that isn't at fault.
spec fn Casebook.is_fault_in_settlement(self, reason: SettlementRefusal, going: [Text]) -> Bool {
  match reason {
    :leaves_contradiction(pair) => @is_left(pair, going) and every other: Contradiction {
      if @is_left(other, going) { not is_listed_before(other, pair, @holdings) }
    }
    :needless_setting_aside(id) => {
      named = Set.of(going)
      @is_cured_by(going)
        and not @is_at_fault(id, going)
        and named.position(id) is some(at)
        and every i in 0..at { @is_at_fault(named.key_at(i), going) }
    }
  }
}

// Whether this is a contradiction, and both of its precedents stay.
spec fn Casebook.is_left(self, pair: Contradiction, going: [Text]) -> Bool {
  @fared_worse(pair.stronger, pair.weaker)
    and not going.has(pair.stronger)
    and not going.has(pair.weaker)
}

// ---- Proposals ----

spec fn Casebook.would_do(self, ids: [Text], protecting: [Text]) -> Bool {
  @is_cured_by(ids) and every id in protecting { not ids.has(id) }
}

// Whether a proposal is smaller than another set, or as small and more to the leaning's liking.
spec fn Casebook.is_as_good(self, proposal: [SetAside], other: [Text], leaning: Leaning) -> Bool {
  proposal.size < other.size
    or (proposal.size == other.size
      and keeps_preferred(ids_of(proposal), other, @holdings, leaning))
}

// Whether this is the first contradiction between two protected precedents.
spec fn Casebook.is_first_protected(self, pair: Contradiction, protecting: [Text]) -> Bool {
  @is_protected(pair, protecting) and every other: Contradiction {
    if @is_protected(other, protecting) { not is_listed_before(other, pair, @holdings) }
  }
}

spec fn Casebook.is_protected(self, pair: Contradiction, protecting: [Text]) -> Bool {
  @fared_worse(pair.stronger, pair.weaker)
    and protecting.has(pair.stronger)
    and protecting.has(pair.weaker)
}

// ---- Reports on what's set aside ----

// Whether there's a true entry for each of these precedents, oldest first, and no other.
spec fn Casebook.is_report(self, entries: [SetAside], ids: [Text], staying: Casebook) -> Bool {
  follows_order_of(@holdings, ids_of(entries))
    and (every id: Text { ids_of(entries).has(id) == ids.has(id) })
    and every entry in entries { @is_entry(entry, staying) }
}

spec fn Casebook.is_entry(self, entry: SetAside, staying: Casebook) -> Bool {
  opaque
  holding = @holdings.get(entry.id) else return false
  entry.grade == holding.precedent.grade
    and staying.are_bounds(entry.bounds, holding.precedent.case)
    and (entry.misgrade is :too_low) == (holding.rank < entry.bounds.lowest.rank)
    and (entry.misgrade is :too_high) == (holding.rank > entry.bounds.highest.rank)
}

spec fn ids_of(entries: [SetAside]) -> [Text] { entries.map(entry => entry.id) }

// ---- Sittings ----

spec fn Casebook.can_enter(self, decisions: [Precedent]) -> Bool {
  @can_record_all(decisions) and every each in decisions {
    @is_within_bounds(each) and every other in decisions { not fares_worse(each, other, @rubric) }
  }
}

// Whether each id is free and comes once, and each case and grade fits the rubric.
spec fn Casebook.can_record_all(self, decisions: [Precedent]) -> Bool {
  has_no_repeats(decisions.map(each => each.id))
    and every each in decisions { @can_record(each.id, each.case, each.grade) }
}

spec fn Casebook.is_within_bounds(self, decision: Precedent) -> Bool {
  every id, _ in @holdings { not @is_contradicted(id, decision.case, decision.grade) }
}

// Whether one decision gives a lower grade than another, though it's at least as strong.
spec fn fares_worse(decision: Precedent, other: Precedent, rubric: Rubric) -> Bool {
  rank = rubric.grades.position(decision.grade) else return false
  other_rank = rubric.grades.position(other.grade) else return false
  rubric.is_as_strong(decision.case, other.case) and rank < other_rank
}

// Whether these are the decisions' holdings, in the same order.
spec fn Casebook.are_holdings_of(self, sitting: Holdings, decisions: [Precedent]) -> Bool {
  sitting.size == decisions.size
    and (every at, each in decisions { identical(sitting.value_at(at).precedent, each) })
    and every id, holding in sitting {
      holding.precedent.id == id and holding.fits(@rubric) and every _, other in sitting {
        holding.strength.dominates(other.strength)
          == @rubric.is_as_strong(holding.precedent.case, other.precedent.case)
      }
    }
}

// ---- Why a sitting is refused ----

spec type EntryFault = bad_id(InvalidId) | bad_entry(InvalidEntry)

// What's wrong with a sitting's first faulty entry.
spec fn Casebook.first_fault(self, decisions: [Precedent]) -> EntryFault? {
  // An entry is only blamed if it's at fault.
  claim if result is some(:bad_id(reason)) {
    reason is :taken(id) and @is_taken(id) and any each in decisions { each.id == id }
  }

  claim if result is some(:bad_entry(:repeated_id(id))) {
    decisions.count(each => each.id == id) > 1
  }

  claim if result is some(:bad_entry(:does_not_fit(id, _))) {
    any each in decisions { each.id == id and not fits(each, @rubric) }
  }

  Precedent { id, case, grade } = try decisions.last()
  earlier = decisions[..decisions.size - 1]
  if @first_fault(earlier) is some(fault) { return fault }
  if @is_taken(id) { return :bad_id(:taken(id)) }
  if any each in earlier { each.id == id } { return :bad_entry(:repeated_id(id)) }
  :bad_entry(:does_not_fit(id, try @misfit_in(case, grade)))
}

// Whether there's a true entry for each decision that's outside the bounds, in order, and no other.
spec fn Casebook.names_all_outside(self, entries: [OutOfBounds], decisions: [Precedent]) -> Bool {
  outside = decisions.filter(each => not @is_within_bounds(each))
  entries.size == outside.size and every at, entry in entries { @is_entry_for(entry, outside[at]) }
}

spec fn Casebook.is_entry_for(self, entry: OutOfBounds, decision: Precedent) -> Bool {
  opaque
  entry.id == decision.id and follows_order_of(@holdings, entry.contradicts) and every id: Text {
    entry.contradicts.has(id) == @is_contradicted(id, decision.case, decision.grade)
  }
}

// Whether the pair names two of these decisions, and the first fares worse than the second.
spec fn is_pair_of(pair: Contradiction, decisions: [Precedent], rubric: Rubric) -> Bool {
  any stronger in decisions {
    stronger.id == pair.stronger and any weaker in decisions {
      weaker.id == pair.weaker and fares_worse(stronger, weaker, rubric)
    }
  }
}

// Whether one pair comes before another, going by where their ids are in a list.
spec fn is_earlier_pair(first: Contradiction, second: Contradiction, ids: [Text]) -> Bool {
  (a, b) = if first.stronger == second.stronger {
    (first.weaker, second.weaker)
  } else {
    (first.stronger, second.stronger)
  }

  ids.find(a) is some(i) and ids.find(b) is some(j) and i < j
}
