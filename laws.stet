// The rules that compare several calls. Nothing here is built into a program.

part of precedent

// Improving a case on one factor never lowers either bound, even among contradictory precedents.
pub proof fn improving_never_lowers_a_bound(book: Casebook, case: Case, name: Text, value: Value) {
  require book.rubric.accepts(case), book.rubric.factors.has(name)
  require book.rubric.factors[name].accepts(value)
  require book.rubric.factors[name].is_no_worse(value, case.values[name])

  claim book.bounds(case.with_value(name, value)).lowest.rank >= book.bounds(case).lowest.rank
  claim book.bounds(case.with_value(name, value)).highest.rank >= book.bounds(case).highest.rank

  stronger_case_fares_as_well(book, case.with_value(name, value), case)
}

// The same holds for a case that's improved on any number of factors.
pub proof fn stronger_case_fares_as_well(book: Casebook, stronger: Case, weaker: Case) {
  require book.rubric.accepts(stronger), book.rubric.accepts(weaker)
  require book.rubric.is_as_strong(stronger, weaker)

  claim book.bounds(stronger).lowest.rank >= book.bounds(weaker).lowest.rank
  claim book.bounds(stronger).highest.rank >= book.bounds(weaker).highest.rank
}

// The grades that `decide` takes with no overruling are exactly those that `bounds` allows.
pub proof fn bounds_allow_what_contradicts_nothing(book: Casebook, case: Case, grade: Text) {
  require book.rubric.accepts(case), book.rubric.grades.has(grade)

  claim book.bounds(case).allowed.has(grade)
    == every id, _ in book.holdings { not book.is_contradicted(id, case, grade) }
}

// Consistent precedents never leave a reviewer with no grade to give.
pub proof fn consistency_leaves_a_grade(book: Casebook, case: Case) {
  require book.is_consistent(), book.rubric.accepts(case)

  claim book.bounds(case).allowed.has(book.bounds(case).lowest.grade)
}

// Restoring with the same factors and grades always works, and gives the same casebook, apart from
// its vocabulary. By the laws in vocabulary_laws.stet, it then answers and refuses every later call
// just as the original would have.
pub proof fn restoring_changes_nothing(book: Casebook, factors: [Factor], grades: [Text]) {
  require book.rubric.is_made_of(factors, grades)

  claim Casebook.restore(factors, grades, book.precedents(), book.overruled()) returns restored
    and restored.is_same_as(book)

  stored = book.precedents() + book.overruled().map(entry => entry.precedent)
  lists_are_restorable(book, stored)
  rubric_stands_for_setup(book.rubric, factors, grades)
  if Casebook.restore(factors, grades, book.precedents(), book.overruled()) returns restored {
    rubrics_are_same(restored.rubric, book.rubric, factors, grades)
    same_lists_make_same_casebook(restored, book)
  }
}

proof fn rubric_stands_for_setup(rubric: Rubric, factors: [Factor], grades: [Text]) {
  require rubric.is_made_of(factors, grades)

  claim every each: Precedent { fits(each, rubric) == fits_setup(each, factors, grades) }
}

proof fn lists_are_restorable(book: Casebook, stored: [Precedent]) {
  require identical(stored, book.precedents() + book.overruled().map(entry => entry.precedent))

  claim has_no_repeats(stored.map(each => each.id))
  claim every each in stored { fits(each, book.rubric) }
}

proof fn rubrics_are_same(rubric: Rubric, other: Rubric, factors: [Factor], grades: [Text]) {
  require rubric.is_made_of(factors, grades), other.is_made_of(factors, grades)

  claim identical(rubric, other)

  maps_go_by_entries()
  prove identical(rubric.grades, other.grades)
}

proof fn same_lists_make_same_casebook(book: Casebook, other: Casebook) {
  require identical(book.rubric, other.rubric)
  require identical(book.precedents(), other.precedents())
  require identical(book.overruled(), other.overruled())

  claim book.is_same_as(other)

  maps_go_by_entries()
  prove every at in 0..book.holdings.size {
    book.holdings.key_at(at) == other.holdings.key_at(at)
      and identical(book.holdings.value_at(at).precedent, other.holdings.value_at(at).precedent)
  }
}

// Recording `precedents()` in a new casebook always works, and restores every bound. A claim can't
// make calls that edit, so this function makes them for it. Nothing calls it.
fn rebuilding_restores_bounds(book: Casebook, edit rebuilt: Casebook)
    fails InvalidCase | InvalidId {
  proved require identical(rebuilt.rubric, book.rubric)
  proved require rebuilt.holdings.is_empty(), rebuilt.archive.is_empty()
  claim succeeds and identical(rebuilt.precedents(), book.precedents())
  claim every case: Case {
    if book.rubric.accepts(case) { identical(rebuilt.bounds(case), book.bounds(case)) }
  }

  for at, each in book.precedents() {
    invariant identical(rebuilt.rubric, book.rubric) and rebuilt.archive.is_empty()
    invariant rebuilt.holdings.keys() == book.holdings.keys()[..at]
    invariant every id, _ in rebuilt.holdings { agree_on(rebuilt.holdings, book.holdings, id) }

    rebuilt.record_past(each.id, each.case, each.grade)
  }

  prove rebuilt.has_same_precedents(book)
  prove every case: Case {
    if book.rubric.accepts(case) { identical(rebuilt.bounds(case), book.bounds(case)) }
  } by {
    same_precedents_give_same_bounds(rebuilt, book, case, rebuilt.bounds(case), book.bounds(case))
  }
}

// The order has to be the same too, since citations are listed oldest first.
proof fn same_precedents_give_same_bounds(
  book: Casebook,
  other: Casebook,
  case: Case,
  ours: Bounds,
  theirs: Bounds,
) {
  require book.has_same_precedents(other), book.holdings.keys() == other.holdings.keys()
  require book.are_bounds(ours, case)

  claim other.are_bounds(theirs, case) == identical(ours, theirs)

  prove every id: Text { book.holdings.position(id) == other.holdings.position(id) }
  prove other.are_bounds(ours, case)

  if other.are_bounds(theirs, case) { case_has_one_answer(other, case, ours, theirs) }
}

proof fn case_has_one_answer(book: Casebook, case: Case, ours: Bounds, theirs: Bounds) {
  require book.are_bounds(ours, case), book.are_bounds(theirs, case)

  claim identical(ours, theirs)

  // Each bound is at least as tight as the other, because of the precedent that it cites first.
  prove if ours.lowest.binding.first() is some(id) {
    book.holdings.has(id) and ours.lowest.rank <= theirs.lowest.rank
  }

  prove if theirs.lowest.binding.first() is some(id) {
    book.holdings.has(id) and ours.lowest.rank >= theirs.lowest.rank
  }

  prove if ours.highest.binding.first() is some(id) {
    book.holdings.has(id) and ours.highest.rank >= theirs.highest.rank
  }

  prove if theirs.highest.binding.first() is some(id) {
    book.holdings.has(id) and ours.highest.rank <= theirs.highest.rank
  }

  ids_are_same(book, book, ours.lowest.binding, theirs.lowest.binding)
  ids_are_same(book, book, ours.highest.binding, theirs.highest.binding)
}

// `remove` makes this claim of itself.
proof fn removing_redundant_keeps_bounds(
  book: Casebook,
  pruned: Casebook,
  ids: [Text],
  case: Case,
) {
  require pruned.is_rest_of(book, ids), book.rubric.accepts(case)
  require every id in ids { book.redundant().has(id) }

  claim have_same_grades(pruned.bounds(case), book.bounds(case))

  before = book.bounds(case)
  after = pruned.bounds(case)
  prove every id, _ in book.holdings { pruned.has_stand_ins(book.holdings[id]) } by {
    stand_ins_remain(book, pruned, ids, book.redundant(), id)
  }

  whole_stands_in(pruned, book, ids)
  stand_ins_keep_floor(book, pruned, case, before.lowest, after.lowest)
  stand_ins_keep_floor(pruned, book, case, after.lowest, before.lowest)
  stand_ins_keep_ceiling(book, pruned, case, before.highest, after.highest)
  stand_ins_keep_ceiling(pruned, book, case, after.highest, before.highest)
}

// Whether this casebook's precedents rule out all that a holding does.
spec fn Casebook.has_stand_ins(self, holding: Holding) -> Bool {
  opaque
  has_floor = any _, other in @holdings {
    other.rank >= holding.rank
      and @rubric.is_as_strong(holding.precedent.case, other.precedent.case)
  }

  has_ceiling = any _, other in @holdings {
    other.rank <= holding.rank
      and @rubric.is_as_strong(other.precedent.case, holding.precedent.case)
  }

  (holding.rank == 0 or has_floor) and (holding.rank == @rubric.grades.size - 1 or has_ceiling)
}

proof fn whole_stands_in(book: Casebook, whole: Casebook, ids: [Text]) {
  require book.is_rest_of(whole, ids)

  claim every _, holding in book.holdings { whole.has_stand_ins(holding) }

  // Each precedent stands in for itself.
  prove every id, holding in book.holdings {
    whole.holdings.get(id) is some(same)
      and same.rank == holding.rank
      and whole.rubric.is_as_strong(holding.precedent.case, same.precedent.case)
  }
}

proof fn stand_ins_remain(book: Casebook, pruned: Casebook, ids: [Text], marked: [Text], id: Text) {
  require pruned.is_rest_of(book, ids), book.holdings.has(id)
  require every each in ids { marked.has(each) }
  require not ids.has(id) or is_implied(book.holdings, id, marked, book.rubric.grades.size - 1)

  claim pruned.has_stand_ins(book.holdings[id])
}

proof fn stand_ins_keep_floor(
  book: Casebook,
  other: Casebook,
  case: Case,
  bound: Bound,
  other_bound: Bound,
) {
  require identical(book.rubric, other.rubric)
  require every _, holding in book.holdings { other.has_stand_ins(holding) }
  require book.is_lower_bound(bound, case), other.is_lower_bound(other_bound, case)

  claim other_bound.rank >= bound.rank
}

proof fn stand_ins_keep_ceiling(
  book: Casebook,
  other: Casebook,
  case: Case,
  bound: Bound,
  other_bound: Bound,
) {
  require identical(book.rubric, other.rubric)
  require every _, holding in book.holdings { other.has_stand_ins(holding) }
  require book.is_upper_bound(bound, case), other.is_upper_bound(other_bound, case)

  claim other_bound.rank <= bound.rank
}
