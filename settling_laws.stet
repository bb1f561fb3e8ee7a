// The rules about proposals that compare several calls, and the lemmas behind `propose` and
// `settle`. Nothing here is built into a program.

part of precedent

proof fn rest_goes_by_members(book: Casebook, rest: Casebook, ids: [Text], same: [Text]) {
  require rest.is_rest_of(book, ids), every id: Text { ids.has(id) == same.has(id) }

  claim rest.is_rest_of(book, same) and book.can_settle(ids) == book.can_settle(same)

  filter_same(book.holdings.keys(), id => not ids.has(id), id => not same.has(id))
  prove rest.is_rest_of(book, same)
  prove book.is_cured_by(ids) == book.is_cured_by(same)
  prove every id: Text { book.is_at_fault(id, ids) == book.is_at_fault(id, same) }
  prove every id in same { ids.has(id) }
  prove every id in ids { same.has(id) }
}

proof fn report_carries_over(
  book: Casebook,
  entries: [SetAside],
  ids: [Text],
  rest: Casebook,
  same: [Text],
  other: Casebook,
) {
  require rest.is_rest_of(book, same), other.is_rest_of(book, same)
  require book.is_report(entries, ids, rest), every id: Text { ids.has(id) == same.has(id) }

  claim book.is_report(entries, same, other)

  prove every entry in entries { book.is_entry(entry, other) } by {
    prove book.is_entry(entry, rest)
    bounds_carry_over(rest, other, entry.bounds, book.holdings[entry.id].precedent.case)
  }
}

proof fn bounds_carry_over(book: Casebook, other: Casebook, allowed: Bounds, case: Case) {
  require identical(book.rubric, other.rubric), book.holdings.keys() == other.holdings.keys()
  require every id: Text { identical(book.holdings.get(id), other.holdings.get(id)) }
  require book.are_bounds(allowed, case)

  claim other.are_bounds(allowed, case)

  prove every id: Text { book.holdings.position(id) == other.holdings.position(id) }
  prove every id, holding in other.holdings { identical(book.holdings.get(id), holding) }
}

proof fn settlement_does_no_harm(book: Casebook, ids: [Text], rest: Casebook) {
  require rest.is_rest_of(book, ids), book.can_settle(ids)

  claim every stronger, _ in rest.holdings {
    every weaker, _ in rest.holdings { not rest.fared_worse(stronger, weaker) }
  }

  claim every id, holding in book.holdings {
    rest.holdings.has(id) or any kept, _ in rest.holdings {
      rest.is_contradicted(kept, holding.precedent.case, holding.precedent.grade)
    }
  }
}

// It contradicts one that stays, and it can't be out on both sides, since those are consistent.
proof fn grade_is_out_of_bounds(
  book: Casebook,
  ids: [Text],
  rest: Casebook,
  id: Text,
  allowed: Bounds,
) {
  require rest.is_rest_of(book, ids), book.can_settle(ids), ids.has(id)
  require rest.are_bounds(allowed, book.holdings[id].precedent.case)

  claim (book.holdings[id].rank < allowed.lowest.rank)
    != (book.holdings[id].rank > allowed.highest.rank)

  settlement_does_no_harm(book, ids, rest)
  consistent_bounds_are_in_order(rest, book.holdings[id].precedent.case, allowed)
}

proof fn consistent_bounds_are_in_order(book: Casebook, case: Case, allowed: Bounds) {
  require book.is_lower_bound(allowed.lowest, case), book.is_upper_bound(allowed.highest, case)
  require every stronger, _ in book.holdings {
    every weaker, _ in book.holdings { not book.fared_worse(stronger, weaker) }
  }

  claim allowed.lowest.rank <= allowed.highest.rank

  if allowed.lowest.binding.first() is some(weaker)
      and allowed.highest.binding.first() is some(stronger) {
    prove allowed.lowest.binding.has(weaker) and allowed.highest.binding.has(stronger)
    prove not book.fared_worse(stronger, weaker)
  }
}

proof fn remedy_can_settle(book: Casebook, ids: Set<Text>, protected: [Text]) {
  require is_remedy(ids.keys(), book.holdings, protected), are_at_fault(ids, book.holdings)

  claim book.can_settle(ids.keys())
}
