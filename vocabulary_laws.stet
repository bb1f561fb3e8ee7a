// A casebook's vocabulary depends on its history, so a restored one may have another. These laws
// say that no call can tell: casebooks that are otherwise the same give the same answer or the same
// refusal, and are still the same afterward. Nothing here is built into a program.

part of precedent

pub proof fn lists_are_same(book: Casebook, other: Casebook) {
  require book.is_same_as(other)

  claim identical(book.precedents(), other.precedents())
  claim identical(book.overruled(), other.overruled())

  holdings_line_up(book, other)
}

pub proof fn bounds_are_same(book: Casebook, other: Casebook, case: Case) {
  require book.is_same_as(other)

  claim if book.bounds(case) returns ours {
    other.bounds(case) returns theirs and identical(ours, theirs)
  }

  claim if book.bounds(case) fails ours { other.bounds(case) fails theirs and ours == theirs }

  misfits_are_same(book, other, case)
  if book.bounds(case) returns ours and other.bounds(case) returns theirs {
    holdings_line_up(book, other)
    precedents_settle_bounds(book, other, case)
    ids_are_same(book, other, ours.lowest.binding, theirs.lowest.binding)
    ids_are_same(book, other, ours.highest.binding, theirs.highest.binding)
    prove book.are_bounds(ours, case) and other.are_bounds(theirs, case)
    prove identical(ours.allowed, theirs.allowed)
  }
}

pub proof fn comparisons_are_same(book: Casebook, other: Casebook, case: Case, id: Text) {
  require book.is_same_as(other)

  claim if book.compare(case, id) returns ours {
    other.compare(case, id) returns theirs and identical(ours, theirs)
  }

  claim if book.compare(case, id) fails ours {
    other.compare(case, id) fails theirs and ours == theirs
  }

  misfits_are_same(book, other, case)
  if book.compare(case, id) returns ours and other.compare(case, id) returns theirs {
    descriptions_are_same(ours, theirs, book.rubric, case, book.holdings[id])
  }
}

pub proof fn explanations_are_same(book: Casebook, other: Casebook, case: Case) {
  require book.is_same_as(other)

  claim if book.explain(case) returns ours {
    other.explain(case) returns theirs and identical(ours, theirs)
  }

  claim if book.explain(case) fails ours { other.explain(case) fails theirs and ours == theirs }

  misfits_are_same(book, other, case)
  if book.explain(case) returns ours and other.explain(case) returns theirs {
    holdings_line_up(book, other)
    prove every a in ours {
      every b in theirs {
        if a.id == b.id { identical(a, b) }
      }
    } by {
      descriptions_are_same(a, b, book.rubric, case, book.holdings[a.id])
    }

    same_members_sorted(ours, theirs, (a, b) => book.is_explained_before(a, b))
  }
}

pub proof fn contradicted_are_same(book: Casebook, other: Casebook, case: Case, grade: Text) {
  require book.is_same_as(other)

  claim if book.contradicted_by(case, grade) returns ours {
    other.contradicted_by(case, grade) returns theirs and identical(ours, theirs)
  }

  claim if book.contradicted_by(case, grade) fails ours {
    other.contradicted_by(case, grade) fails theirs and ours == theirs
  }

  misfits_are_same(book, other, case)
  if book.contradicted_by(case, grade) returns ours
      and other.contradicted_by(case, grade) returns theirs {
    ids_are_same(book, other, ours, theirs)
  }
}

pub proof fn contradictions_are_same(book: Casebook, other: Casebook) {
  require book.is_same_as(other)

  claim identical(book.contradictions(), other.contradictions())
  claim book.is_consistent() == other.is_consistent()

  holdings_line_up(book, other)
  pairs_are_same(book.contradictions(), other.contradictions(), book.holdings, other.holdings)
}

pub proof fn redundant_are_same(book: Casebook, other: Casebook) {
  require book.is_same_as(other)

  claim identical(book.redundant(), other.redundant())

  (ours, theirs) = (book.redundant(), other.redundant())
  prove every id in ours { theirs.has(id) } by { mark_carries_over(book, other, id) }
  prove every id in theirs { ours.has(id) } by { mark_carries_over(other, book, id) }
  ids_are_same(book, other, ours, theirs)
}

proof fn mark_carries_over(book: Casebook, other: Casebook, id: Text) {
  require book.is_same_as(other), book.redundant().has(id)

  claim other.redundant().has(id)

  holdings_line_up(book, other)
  strengths_line_up(book, other)
  best = book.rubric.grades.size - 1
  marks_carry_over(other.holdings, book.holdings, other.redundant(), best)
  marks_are_unique(book.holdings, book.redundant(), other.redundant(), best, id)
}

proof fn holdings_line_up(book: Casebook, other: Casebook) {
  require book.is_same_as(other)

  claim other.is_same_as(book) and book.holdings.size == other.holdings.size
  claim every id: Text { book.holdings.position(id) == other.holdings.position(id) }
  claim every a: Text {
    every b: Text { book.fared_worse(a, b) == other.fared_worse(a, b) }
  }
}

proof fn strengths_line_up(book: Casebook, other: Casebook) {
  require book.is_same_as(other)

  claim compare_alike(book.holdings, other.holdings)
    and compare_alike(other.holdings, book.holdings)
}

proof fn ids_are_same(book: Casebook, other: Casebook, ours: [Text], theirs: [Text]) {
  require book.is_same_as(other), every id: Text { ours.has(id) == theirs.has(id) }
  require follows_order_of(book.holdings, ours), follows_order_of(other.holdings, theirs)

  claim identical(ours, theirs)

  holdings_line_up(book, other)
  same_members_sorted(ours, theirs, (a, b) => comes_before(book.holdings, a, b))
}

proof fn misfits_are_same(book: Casebook, other: Casebook, case: Case) {
  require book.is_same_as(other)

  claim if book.rubric.strength_of(case, book.vocabulary) fails ours
      and other.rubric.strength_of(case, other.vocabulary) fails theirs {
    ours == theirs
  }
}
