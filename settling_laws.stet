// The rules about proposals that compare several calls, and the lemmas behind `propose` and
// `settle`. Nothing here is built into a program.

part of precedent

// Against any other set that would do and is as small, a lenient proposal leaves every case's
// bounds at least as high, and a strict one at least as low.
pub proof fn leaning_decides_the_bounds(
  book: Casebook,
  protecting: [Text],
  leaning: Leaning,
  proposal: [SetAside],
  other: List<Text>,
  ours: Casebook,
  theirs: Casebook,
  case: Case,
) {
  require book.propose(protecting, leaning) returns entries and identical(entries, proposal)
  require book.would_do(other, protecting), other.size <= proposal.size, book.rubric.accepts(case)
  require ours.is_rest_of(book, ids_of(proposal)), theirs.is_rest_of(book, other)

  claim match leaning {
    :lenient => are_as_high(ours.bounds(case), theirs.bounds(case))
    :strict => are_as_high(theirs.bounds(case), ours.bounds(case))
  }

  proposed = ids_of(proposal)

  // The other set is no larger, so it must be the leaning that decides.
  prove book.is_as_good(proposal, other, leaning)
  prove keeps_preferred(proposed, other, book.holdings, leaning)
  if leaning is :lenient {
    lenience_raises_bounds(
      book,
      proposed,
      other,
      ours,
      theirs,
      case,
      ours.bounds(case),
      theirs.bounds(case),
    )
  } else {
    prove keeps_preferred(other, proposed, book.holdings, :lenient)
    lenience_raises_bounds(
      book,
      other,
      proposed,
      theirs,
      ours,
      case,
      theirs.bounds(case),
      ours.bounds(case),
    )
  }
}

spec fn are_as_high(a: Bounds, b: Bounds) -> Bool {
  a.lowest.rank >= b.lowest.rank and a.highest.rank >= b.highest.rank
}

// Casebooks with the same precedents, in any order, get proposals with the same precedents.
pub proof fn ages_make_no_difference(
  book: Casebook,
  shuffled: Casebook,
  protecting: [Text],
  leaning: Leaning,
) {
  require book.has_same_precedents(shuffled)

  claim if book.propose(protecting, leaning) returns ours
      and shuffled.propose(protecting, leaning) returns theirs {
    every id: Text { ids_of(ours).has(id) == ids_of(theirs).has(id) }
  }

  if book.propose(protecting, leaning) returns ours
      and shuffled.propose(protecting, leaning) returns theirs {
    // Each proposal would do for the other casebook, so each is preferred to the other.
    cure_carries_over(book, shuffled, ids_of(ours))
    cure_carries_over(shuffled, book, ids_of(theirs))  // The argument is symmetric.
    prove shuffled.would_do(ids_of(ours), protecting) and book.would_do(ids_of(theirs), protecting)
    preference_carries_over(shuffled, book, ids_of(theirs), ids_of(ours), leaning)
    prove every id in ids_of(ours) { ids_of(theirs).has(id) } by {
      preference_is_one_way(book, ids_of(ours), ids_of(theirs), leaning, id)
    }

    // The same holds the other way around.
    prove every id in ids_of(theirs) { ids_of(ours).has(id) } by {
      // It's the same lemma, with the two proposals swapped.
      preference_is_one_way(book, ids_of(theirs), ids_of(ours), leaning, id)
    }
  }
}

proof fn cure_carries_over(book: Casebook, shuffled: Casebook, ids: [Text]) {
  require book.has_same_precedents(shuffled), book.is_cured_by(ids)

  claim shuffled.is_cured_by(ids)
}

proof fn preference_carries_over(
  book: Casebook,
  shuffled: Casebook,
  ours: [Text],
  theirs: [Text],
  leaning: Leaning,
) {
  require book.has_same_precedents(shuffled), keeps_preferred(ours, theirs, book.holdings, leaning)

  claim keeps_preferred(ours, theirs, shuffled.holdings, leaning)

  prove every id, _ in book.holdings {
    every other, _ in book.holdings {
      is_preferred(book.holdings[id], book.holdings[other], leaning)
        == is_preferred(shuffled.holdings[id], shuffled.holdings[other], leaning)
    }
  }
}

proof fn preference_is_one_way(
  book: Casebook,
  ours: [Text],
  theirs: [Text],
  leaning: Leaning,
  id: Text,
) {
  require book.is_cured_by(theirs), book.holdings.has(id), ours.has(id)
  require keeps_preferred(ours, theirs, book.holdings, leaning),
    keeps_preferred(theirs, ours, book.holdings, leaning)

  claim theirs.has(id)

  what_would_do_is_a_remedy(book, theirs, [], Set())
  if not theirs.has(id) {
    prove every kept_id, kept in book.holdings {
      if not theirs.has(kept_id) { not is_preferred(kept, book.holdings[id], leaning) }
    }

    prove every kept_id, kept in book.holdings {
      if not ours.has(kept_id) { not is_preferred(kept, book.holdings[id], leaning) }
    }
  }
}

proof fn lenience_raises_bounds(
  book: Casebook,
  ids: [Text],
  other: [Text],
  ours: Casebook,
  theirs: Casebook,
  case: Case,
  high: Bounds,
  low: Bounds,
) {
  require ours.is_rest_of(book, ids), theirs.is_rest_of(book, other)
  require keeps_preferred(ids, other, book.holdings, :lenient)
  require ours.is_lower_bound(high.lowest, case), ours.is_upper_bound(high.highest, case)
  require theirs.is_lower_bound(low.lowest, case), theirs.is_upper_bound(low.highest, case)

  claim are_as_high(high, low)

  if low.lowest.binding.first() is some(id) {
    prove low.lowest.binding.has(id) and theirs.holdings.has(id) and book.holdings.has(id)
    holding = book.holdings[id]
    prove book.rubric.is_as_strong(case, holding.precedent.case) and holding.rank == low.lowest.rank
    prove every kept_id, kept in book.holdings {
      if not ids.has(kept_id) and is_preferred(kept, holding, :lenient) {
        kept.rank <= high.lowest.rank
      }
    }
  }

  prove high.lowest.rank >= low.lowest.rank
  if high.highest.binding.first() is some(id) {
    prove high.highest.binding.has(id) and ours.holdings.has(id) and book.holdings.has(id)
    holding = book.holdings[id]
    prove book.rubric.is_as_strong(holding.precedent.case, case)
      and holding.rank == high.highest.rank
    prove every kept_id, kept in book.holdings {
      if not other.has(kept_id) and is_preferred(holding, kept, :lenient) {
        kept.rank >= low.highest.rank
      }
    }
  }
}

proof fn rest_goes_by_members(book: Casebook, rest: Casebook, ids: [Text], same: [Text]) {
  require rest.is_rest_of(book, ids), every id: Text { ids.has(id) == same.has(id) }

  claim rest.is_rest_of(book, same) and book.can_settle(ids) == book.can_settle(same)

  filter_same(book.holdings.keys(), id => not ids.has(id), id => not same.has(id))

  // Each part of `can_settle` only asks which ids are in the list.
  prove book.is_cured_by(ids) == book.is_cured_by(same)
    and (every id: Text { book.is_at_fault(id, ids) == book.is_at_fault(id, same) })
    and (every id in same { ids.has(id) })
    and every id in ids { same.has(id) }
}

proof fn lineup_picks_rest(book: Casebook, ids: [Text], rest: Casebook, lineup: [Size]) {
  require rest.is_rest_of(book, ids), leaves_out(lineup, ids, book.holdings)

  claim rest.is_picked_from(book, lineup)
}

proof fn report_carries_over(
  book: Casebook,
  entries: [SetAside],
  ids: [Text],
  rest: Casebook,
  same: [Text],
  other: Casebook,
) {
  require rest.is_rest_of(book, same), other.is_rest_of(book, same)
  require book.is_report(entries, ids, rest), every id: Text { ids.has(id) == same.has(id) }

  claim book.is_report(entries, same, other)

  prove every entry in entries { book.is_entry(entry, other) } by {
    case = book.holdings[entry.id].precedent.case
    same_precedents_give_same_bounds(rest, other, case, entry.bounds, entry.bounds)
  }
}

proof fn settlement_does_no_harm(book: Casebook, ids: [Text], rest: Casebook) {
  require rest.is_rest_of(book, ids), book.can_settle(ids)

  claim every stronger, _ in rest.holdings {
    every weaker, _ in rest.holdings { not rest.fared_worse(stronger, weaker) }
  }

  claim every id, holding in book.holdings {
    rest.holdings.has(id) or any kept, _ in rest.holdings {
      rest.is_contradicted(kept, holding.precedent.case, holding.precedent.grade)
    }
  }
}

// It contradicts one that stays, and it can't be out on both sides, since those are consistent.
proof fn grade_is_out_of_bounds(
  book: Casebook,
  ids: [Text],
  rest: Casebook,
  id: Text,
  allowed: Bounds,
) {
  require rest.is_rest_of(book, ids), book.can_settle(ids), ids.has(id)
  require rest.are_bounds(allowed, book.holdings[id].precedent.case)

  claim (book.holdings[id].rank < allowed.lowest.rank)
    != (book.holdings[id].rank > allowed.highest.rank)

  consistent_bounds_are_in_order(rest, book.holdings[id].precedent.case, allowed)
}

proof fn consistent_bounds_are_in_order(book: Casebook, case: Case, allowed: Bounds) {
  require book.is_lower_bound(allowed.lowest, case), book.is_upper_bound(allowed.highest, case)
  require every stronger, _ in book.holdings {
    every weaker, _ in book.holdings { not book.fared_worse(stronger, weaker) }
  }

  claim allowed.lowest.rank <= allowed.highest.rank
}

proof fn remedy_can_settle(book: Casebook, ids: Set<Text>, protected: [Text]) {
  require is_remedy(ids.keys(), book.holdings, protected), are_at_fault(ids, book.holdings)

  claim book.can_settle(ids.keys())
}

proof fn what_would_do_is_a_remedy(
  book: Casebook,
  ids: [Text],
  protecting: [Text],
  protected: Set<Text>,
) {
  require book.would_do(ids, protecting), every id in protected { protecting.has(id) }

  claim is_remedy(ids, book.holdings, protected.keys())
}

proof fn report_has_each_once(book: Casebook, entries: [SetAside], ids: Set<Text>, rest: Casebook) {
  require book.is_report(entries, ids.keys(), rest)

  claim entries.size == ids.size

  pigeonhole(ids_of(entries), id => id, ids.keys())
  pigeonhole(ids.keys(), id => id, ids_of(entries))
}

proof fn report_is_smallest(
  book: Casebook,
  protecting: [Text],
  protected: Set<Text>,
  leaning: Leaning,
  ids: Set<Text>,
  entries: [SetAside],
  rest: Casebook,
) {
  require book.is_report(entries, ids.keys(), rest), every id in protected { protecting.has(id) }
  require every other: List<Text> {
    if is_remedy(other, book.holdings, protected.keys()) {
      is_as_good_a_remedy(ids, other, book.holdings, leaning)
    }
  }

  claim every other: List<Text> {
    if book.would_do(other, protecting) { book.is_as_good(entries, other, leaning) }
  } by {
    report_has_each_once(book, entries, ids, rest)
    what_would_do_is_a_remedy(book, other, protecting, protected)
  }
}
