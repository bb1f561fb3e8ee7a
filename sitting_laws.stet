// The rules about sittings that compare several calls, and the lemmas behind `enter_sitting`.
// Nothing here is built into a program.

part of precedent

// Reordering the list never changes whether a sitting is accepted, which `enter_sitting` does
// exactly if `can_enter` holds.
pub proof fn order_makes_no_difference(
  book: Casebook,
  decisions: [Precedent],
  shuffled: [Precedent],
) {
  require is_permutation(decisions, shuffled)

  claim book.can_enter(decisions) == book.can_enter(shuffled)
}

proof fn one_more_is_checked(
  book: Casebook,
  entries: [OutOfBounds],
  decisions: [Precedent],
  at: Int,
  entry: OutOfBounds,
) {
  require 0 <= at < decisions.size, book.names_all_outside(entries, decisions[..at])
  require book.is_entry_for(entry, decisions[at])

  claim if entry.contradicts.is_empty() {
    book.names_all_outside(entries, decisions[..at + 1])
  } else {
    book.names_all_outside(entries + [entry], decisions[..at + 1])
  }

  prove entry.contradicts.is_empty() == book.is_within_bounds(decisions[at])
}

proof fn entries_show_who_is_outside(
  book: Casebook,
  entries: [OutOfBounds],
  decisions: [Precedent],
) {
  require book.names_all_outside(entries, decisions)

  claim entries.is_empty() == every each in decisions { book.is_within_bounds(each) }
}

proof fn pairs_go_by_decisions(
  book: Casebook,
  sitting: Holdings,
  decisions: [Precedent],
  pairs: [Contradiction],
) {
  require book.are_holdings_of(sitting, decisions)
  require every pair: Contradiction { pairs.has(pair) == is_contradiction(pair, sitting) }

  claim every pair: Contradiction { pairs.has(pair) == is_pair_of(pair, decisions, book.rubric) }
  claim pairs.is_empty() == every each in decisions {
    every other in decisions { not fares_worse(each, other, book.rubric) }
  }

  prove every each in decisions {
    every other in decisions {
      fares_worse(each, other, book.rubric)
        == pairs.has(Contradiction { stronger: each.id, weaker: other.id })
    }
  }
}

proof fn sitting_comes_last(
  book: Casebook,
  sitting: Holdings,
  decisions: [Precedent],
  after: Casebook,
) {
  require book.are_holdings_of(sitting, decisions),
    is_appended(after.holdings, book.holdings, sitting)

  claim identical(after.precedents(), book.precedents() + decisions)
}

proof fn sitting_does_no_harm(
  book: Casebook,
  sitting: Holdings,
  decisions: [Precedent],
  after: Casebook,
) {
  require book.are_holdings_of(sitting, decisions),
    is_appended(after.holdings, book.holdings, sitting)
  require identical(book.rubric, after.rubric), book.can_enter(decisions)

  claim every stronger, _ in after.holdings {
    every weaker, _ in after.holdings {
      if after.fared_worse(stronger, weaker) { book.fared_worse(stronger, weaker) }
    }
  }
}

proof fn pairs_follow_the_list(
  book: Casebook,
  sitting: Holdings,
  decisions: [Precedent],
  pairs: [Contradiction],
) {
  require book.are_holdings_of(sitting, decisions), are_in_order(pairs, sitting)

  claim pairs.strictly_sorted((a, b) => is_earlier_pair(a, b, decisions.map(each => each.id)))

  ids = decisions.map(each => each.id)
  prove every id: Text { ids.find(id) == sitting.position(id) }
}

proof fn fault_stays_first(book: Casebook, decisions: [Precedent], count: Int) {
  require 0 <= count <= decisions.size

  claim if book.first_fault(decisions[..count]) is some(fault) {
    book.first_fault(decisions) == fault
  }

  if count < decisions.size {
    fault_stays_first(book, decisions[..decisions.size - 1], count)
  }
}
