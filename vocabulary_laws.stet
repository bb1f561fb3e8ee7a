// A casebook's vocabulary depends on its history, so a restored one may have another. These laws
// say that no call can tell: casebooks that are otherwise the same give the same answer or the same
// refusal, and are still the same afterward. Nothing here is built into a program.

part of precedent

pub proof fn lists_are_same(book: Casebook, other: Casebook) {
  require book.is_same_as(other)

  claim identical(book.precedents(), other.precedents())
  claim identical(book.overruled(), other.overruled())
}

pub proof fn bounds_are_same(book: Casebook, other: Casebook, case: Case) {
  require book.is_same_as(other)

  claim if book.bounds(case) returns ours {
    other.bounds(case) returns theirs and identical(ours, theirs)
  }

  claim if book.bounds(case) fails ours { other.bounds(case) fails theirs and ours == theirs }

  if book.bounds(case) returns ours and other.bounds(case) returns theirs {
    same_precedents_give_same_bounds(book, other, case, ours, theirs)
  }
}

pub proof fn comparisons_are_same(book: Casebook, other: Casebook, case: Case, id: Text) {
  require book.is_same_as(other)

  claim if book.compare(case, id) returns ours {
    other.compare(case, id) returns theirs and identical(ours, theirs)
  }

  claim if book.compare(case, id) fails ours {
    other.compare(case, id) fails theirs and ours == theirs
  }

  if book.compare(case, id) returns ours and other.compare(case, id) returns theirs {
    descriptions_are_same(ours, theirs, book.rubric, case, book.holdings[id])
  }
}

pub proof fn explanations_are_same(book: Casebook, other: Casebook, case: Case) {
  require book.is_same_as(other)

  claim if book.explain(case) returns ours {
    other.explain(case) returns theirs and identical(ours, theirs)
  }

  claim if book.explain(case) fails ours { other.explain(case) fails theirs and ours == theirs }

  if book.explain(case) returns ours and other.explain(case) returns theirs {
    ages_and_contradictions_are_same(book, other)
    prove every a in ours {
      every b in theirs {
        if a.id == b.id { identical(a, b) }
      }
    } by {
      descriptions_are_same(a, b, book.rubric, case, book.holdings[a.id])
    }

    same_members_sorted(ours, theirs, (a, b) => book.is_explained_before(a, b))
  }
}

pub proof fn contradicted_are_same(book: Casebook, other: Casebook, case: Case, grade: Text) {
  require book.is_same_as(other)

  claim if book.contradicted_by(case, grade) returns ours {
    other.contradicted_by(case, grade) returns theirs and identical(ours, theirs)
  }

  claim if book.contradicted_by(case, grade) fails ours {
    other.contradicted_by(case, grade) fails theirs and ours == theirs
  }

  if book.contradicted_by(case, grade) returns ours
      and other.contradicted_by(case, grade) returns theirs {
    ids_are_same(book, other, ours, theirs)
  }
}

pub proof fn contradictions_are_same(book: Casebook, other: Casebook) {
  require book.is_same_as(other)

  claim identical(book.contradictions(), other.contradictions())
  claim book.is_consistent() == other.is_consistent()

  ages_and_contradictions_are_same(book, other)
  pairs_are_same(book.contradictions(), other.contradictions(), book.holdings, other.holdings)
}

pub proof fn redundant_are_same(book: Casebook, other: Casebook) {
  require book.is_same_as(other)

  claim identical(book.redundant(), other.redundant())

  (ours, theirs) = (book.redundant(), other.redundant())

  // Each list has all of the other's ids, and both are oldest first.
  prove every id in ours { theirs.has(id) } by {
    // The argument is the same both ways.
    mark_carries_over(book, other, id)
  }

  prove every id in theirs { ours.has(id) } by { mark_carries_over(other, book, id) }
  ids_are_same(book, other, ours, theirs)
}

pub proof fn proposals_are_same(book: Casebook, other: Casebook, ids: [Text], leaning: Leaning) {
  require book.is_same_as(other)

  // `propose` isn't proved to return, so these are about the calls that do.
  claim if book.propose(ids, leaning) returns _ and other.propose(ids, leaning) fails _ { false }
  claim if book.propose(ids, leaning) returns ours and other.propose(ids, leaning) returns theirs {
    identical(ours, theirs)
  }

  claim if book.propose(ids, leaning) fails ours and other.propose(ids, leaning) fails theirs {
    identical(ours, theirs)
  }

  ages_and_contradictions_are_same(book, other)
  bad_ids_are_same(book, other, ids)
  ages_make_no_difference(book, other, ids, leaning)
  if book.propose(ids, leaning) fails :protects_contradiction(a)
      and other.propose(ids, leaning) fails :protects_contradiction(b) {
    pair_comes_first(book, other, a, b)
  }

  if book.propose(ids, leaning) returns ours and other.propose(ids, leaning) returns theirs {
    prove every rest: Casebook {
      every other_rest: Casebook {
        if rest.is_rest_of(book, ids_of(ours))
            and book.is_report(ours, ids_of(ours), rest)
            and other_rest.is_rest_of(other, ids_of(theirs))
            and other.is_report(theirs, ids_of(theirs), other_rest) {
          identical(ours, theirs)
        }
      }
    } by {
      rest_goes_by_members(other, other_rest, ids_of(theirs), ids_of(ours))
      reports_are_same(book, other, ids_of(ours), ours, theirs, rest, other_rest)
    }
  }
}

// A claim can't make calls that edit, so these functions make them for it. Nothing calls them.
fn recording_is_same(
  edit book: Casebook,
  edit other: Casebook,
  id: Str,
  case: Case,
  grade: Str,
) -> ProofOnly<Bool> {
  proved require book.is_same_as(other)
  claim result and book.is_same_as(other)

  book.record_past(id, case, grade) catch ours {
    other.record_past(id, case, grade) catch theirs { return proof_only(identical(ours, theirs)) }
    return proof_only(false)
  }

  other.record_past(id, case, grade) catch _ { return proof_only(false) }
  proof_only(true)
}

fn deciding_is_same(
  edit book: Casebook,
  edit other: Casebook,
  id: Str,
  case: Case,
  grade: Str,
  overruling: [Text],
) -> ProofOnly<Bool> {
  proved require book.is_same_as(other)
  claim result and book.is_same_as(other)

  proof bad_ids_are_same(book, other, overruling)
  proof contradicted_are_same(book, other, case, grade)
  book.decide(id, case, grade, overruling) catch ours {
    other.decide(id, case, grade, overruling) catch theirs {
      return proof_only(identical(ours, theirs))
    }

    return proof_only(false)
  }

  other.decide(id, case, grade, overruling) catch _ { return proof_only(false) }
  proof archives_are_same(book, other)
  proof_only(true)
}

fn sitting_is_same(
  edit book: Casebook,
  edit other: Casebook,
  decisions: [Precedent],
) -> ProofOnly<Bool> {
  proved require book.is_same_as(other)
  claim result and book.is_same_as(other)

  proof ages_and_contradictions_are_same(book, other)
  proof lists_are_same(book, other)
  proof faults_are_same(book, other, decisions)
  prove book.can_record_all(decisions) == other.can_record_all(decisions)
  prove every each: Precedent { book.is_within_bounds(each) == other.is_within_bounds(each) }
  book.enter_sitting(decisions) catch ours {
    other.enter_sitting(decisions) catch theirs {
      proof if ours is :outside_bounds(a) { entries_show_who_is_outside(book, a, decisions) }
      proof if theirs is :outside_bounds(b) { entries_show_who_is_outside(other, b, decisions) }
      proof if ours is :outside_bounds(a) and theirs is :outside_bounds(b) {
        outsiders_are_same(book, other, decisions, a, b)
      }

      proof if ours is :contradicts_itself(a) and theirs is :contradicts_itself(b) {
        same_members_sorted(a, b, (x, y) => is_earlier_pair(x, y, decisions.map(each => each.id)))
      }

      return proof_only(identical(ours, theirs))
    }

    return proof_only(false)
  }

  other.enter_sitting(decisions) catch _ { return proof_only(false) }
  proof same_lists_make_same_casebook(book, other)
  proof_only(true)
}

fn settling_is_same(
  edit book: Casebook,
  edit other: Casebook,
  id: Str,
  ids: [Text],
) -> ProofOnly<Bool> {
  proved require book.is_same_as(other)
  claim result and book.is_same_as(other)

  proof ages_and_contradictions_are_same(book, other)
  proof bad_ids_are_same(book, other, ids)
  prove book.is_cured_by(ids) == other.is_cured_by(ids) and book.is_taken(id) == other.is_taken(id)
  prove every each: Text { book.is_at_fault(each, ids) == other.is_at_fault(each, ids) }
  our_report = book.settle(id, ids) catch ours {
    _ = other.settle(id, ids) catch theirs {
      proof if ours is :leaves_contradiction(a) and theirs is :leaves_contradiction(b) {
        pair_comes_first(book, other, a, b)
        prove a == b
      }

      prove if ours is :needless_setting_aside(a) and theirs is :needless_setting_aside(b) {
        a == b
      }

      prove (ours is InvalidId(_)) == (theirs is InvalidId(_))
      prove (ours is :leaves_contradiction(_)) == (theirs is :leaves_contradiction(_))
      return proof_only(identical(ours, theirs))
    }

    return proof_only(false)
  }

  their_report = other.settle(id, ids) catch _ { return proof_only(false) }
  prove every each: Text { identical(book.archive.get(each), other.archive.get(each)) } by {
    cases ids.has(each)
  }

  proof archives_are_same(book, other)
  proof reports_are_same(old book, old other, ids, our_report, their_report, book, other)
  proof_only(identical(our_report, their_report))
}

fn removing_is_same(edit book: Casebook, edit other: Casebook, ids: [Text]) -> ProofOnly<Bool> {
  proved require book.is_same_as(other)
  claim result and book.is_same_as(other)

  proof bad_ids_are_same(book, other, ids)
  book.remove(ids) catch ours {
    other.remove(ids) catch theirs { return proof_only(identical(ours, theirs)) }
    return proof_only(false)
  }

  other.remove(ids) catch _ { return proof_only(false) }
  proof_only(true)
}

fn tidying_is_same(edit book: Casebook, edit other: Casebook, ids: [Text]) -> ProofOnly<Bool> {
  proved require book.is_same_as(other)
  claim result and book.is_same_as(other)

  proof bad_ids_are_same(book, other, ids)
  proof redundant_are_same(book, other)
  book.remove_redundant(ids) catch ours {
    other.remove_redundant(ids) catch theirs {
      proof if ours is :not_redundant(a) and theirs is :not_redundant(b) {
        ids_are_same(book, other, a, b)
      }

      return proof_only(identical(ours, theirs))
    }

    return proof_only(false)
  }

  other.remove_redundant(ids) catch _ { return proof_only(false) }
  proof_only(true)
}

proof fn mark_carries_over(book: Casebook, other: Casebook, id: Text) {
  require book.is_same_as(other), book.redundant().has(id)

  claim other.redundant().has(id)

  strengths_compare_alike(book, other)
  best = book.rubric.grades.size - 1
  marks_carry_over(other.holdings, book.holdings, other.redundant(), best)
  marks_are_unique(book.holdings, book.redundant(), other.redundant(), best, id)
}

proof fn ages_and_contradictions_are_same(book: Casebook, other: Casebook) {
  require book.is_same_as(other)

  claim other.is_same_as(book) and book.holdings.size == other.holdings.size
  claim every id: Text { book.holdings.position(id) == other.holdings.position(id) }
  claim every a: Text {
    every b: Text { book.fared_worse(a, b) == other.fared_worse(a, b) }
  }
}

proof fn strengths_compare_alike(book: Casebook, other: Casebook) {
  require book.is_same_as(other)

  claim compare_alike(book.holdings, other.holdings)
    and compare_alike(other.holdings, book.holdings)
}

proof fn ids_are_same(book: Casebook, other: Casebook, ours: [Text], theirs: [Text]) {
  require book.holdings.keys() == other.holdings.keys(),
    every id: Text { ours.has(id) == theirs.has(id) }
  require follows_order_of(book.holdings, ours), follows_order_of(other.holdings, theirs)

  claim identical(ours, theirs)

  prove every id: Text { book.holdings.position(id) == other.holdings.position(id) }

  same_members_sorted(ours, theirs, (a, b) => comes_before(book.holdings, a, b))
}

proof fn bad_ids_are_same(book: Casebook, other: Casebook, ids: [Text]) {
  require book.is_same_as(other)

  claim book.first_not_in_force(ids) == other.first_not_in_force(ids)
}

proof fn archives_are_same(book: Casebook, other: Casebook) {
  require book.archive.keys() == other.archive.keys()
  require every id: Text { identical(book.archive.get(id), other.archive.get(id)) }

  claim identical(book.archive, other.archive)

  maps_go_by_entries()
}

proof fn outsiders_are_same(
  book: Casebook,
  other: Casebook,
  decisions: [Precedent],
  ours: [OutOfBounds],
  theirs: [OutOfBounds],
) {
  require book.is_same_as(other)
  require book.names_all_outside(ours, decisions), other.names_all_outside(theirs, decisions)

  claim identical(ours, theirs)

  filter_same(
    decisions,
    each => not book.is_within_bounds(each),
    each => not other.is_within_bounds(each),
  )
  prove every at in 0..ours.size { identical(ours[at], theirs[at]) } by {
    ids_are_same(book, other, ours[at].contradicts, theirs[at].contradicts)
  }
}

proof fn reports_are_same(
  book: Casebook,
  other: Casebook,
  ids: [Text],
  ours: [SetAside],
  theirs: [SetAside],
  rest: Casebook,
  other_rest: Casebook,
) {
  require book.is_same_as(other), rest.is_rest_of(book, ids), other_rest.is_rest_of(other, ids)
  require book.is_report(ours, ids, rest), other.is_report(theirs, ids, other_rest)

  claim identical(ours, theirs)

  ids_are_same(book, other, ids_of(ours), ids_of(theirs))

  // The same precedents stay, so each entry has the same bounds.
  prove rest.has_same_precedents(other_rest) and rest.holdings.keys() == other_rest.holdings.keys()
  prove every at in 0..ours.size { identical(ours[at], theirs[at]) } by {
    case = book.holdings[ours[at].id].precedent.case
    same_precedents_give_same_bounds(rest, other_rest, case, ours[at].bounds, theirs[at].bounds)
  }
}

proof fn faults_are_same(book: Casebook, other: Casebook, decisions: [Precedent]) {
  require book.is_same_as(other)

  claim book.first_fault(decisions) == other.first_fault(decisions)

  if not decisions.is_empty() {
    faults_are_same(book, other, decisions[..decisions.size - 1])
  }
}

proof fn pair_comes_first(book: Casebook, other: Casebook, a: Contradiction, b: Contradiction) {
  require book.is_same_as(other),
    book.fared_worse(a.stronger, a.weaker),
    other.fared_worse(b.stronger, b.weaker)

  claim a == b or is_listed_before(b, a, book.holdings) or is_listed_before(a, b, other.holdings)
}
