// The rules that compare several calls. Nothing here is built into a program.

part of precedent

// Improving a case on one factor never lowers either bound, even among contradictory precedents.
pub proof fn improving_never_lowers_a_bound(book: Casebook, case: Case, name: Text, value: Value) {
  require book.rubric.accepts(case), book.rubric.factors.has(name)
  require book.rubric.factors[name].accepts(value)
  require book.rubric.factors[name].is_no_worse(value, case.values[name])

  claim book.bounds(case.with_value(name, value)).lowest.rank >= book.bounds(case).lowest.rank
  claim book.bounds(case.with_value(name, value)).highest.rank >= book.bounds(case).highest.rank

  stronger_case_fares_as_well(book, case.with_value(name, value), case)
}

// The same holds for a case that's improved on any number of factors.
pub proof fn stronger_case_fares_as_well(book: Casebook, stronger: Case, weaker: Case) {
  require book.rubric.accepts(stronger), book.rubric.accepts(weaker)
  require book.rubric.is_as_strong(stronger, weaker)

  claim book.bounds(stronger).lowest.rank >= book.bounds(weaker).lowest.rank
  claim book.bounds(stronger).highest.rank >= book.bounds(weaker).highest.rank
}

// The grades that `decide` takes with no overruling are exactly those that `bounds` allows.
pub proof fn bounds_allow_what_contradicts_nothing(book: Casebook, case: Case, grade: Text) {
  require book.rubric.accepts(case), book.rubric.grades.has(grade)

  claim book.bounds(case).allowed.has(grade)
    == every id, _ in book.holdings { not book.is_contradicted(id, case, grade) }
}

// Consistent precedents never leave a reviewer with no grade to give.
pub proof fn consistency_leaves_a_grade(book: Casebook, case: Case) {
  require book.is_consistent(), book.rubric.accepts(case)

  claim book.bounds(case).allowed.has(book.bounds(case).lowest.grade)
}
