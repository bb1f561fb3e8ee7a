// Lists what a caller has to store, and makes a casebook from those lists again.

part of precedent

// Returns the precedents in force, oldest first.
pub fn Casebook.precedents(self) -> List<Precedent> {
  claim result.size == @holdings.size
  claim every at, each in result { identical(each, @holdings.value_at(at).precedent) }

  @holdings.map((_, holding) => holding.precedent)
}

// Returns the precedents that have been overruled, in the order that they were.
pub fn Casebook.overruled(self) -> List<Overruled> {
  claim result.size == @archive.size
  claim every at, each in result { identical(each, @archive.value_at(at)) }

  @archive.values()
}

// Returns a casebook as it was when `precedents` and `overruled` returned these lists. Each
// `overruled_by` is taken as given, since the lists can't show whether it's true.
pub fn Casebook.restore(
  factors: [Factor],
  grades: [Text],
  precedents: [Precedent],
  overruled: [Overruled],
) -> Casebook fails InvalidSetup | InvalidEntry {
  spec stored = precedents + overruled.map(entry => entry.precedent)

  claim succeeds
    == (is_valid_setup(factors, grades)
      and has_no_repeats(stored.map(each => each.id))
      and every each in stored { fits_setup(each, factors, grades) })

  claim if succeeds {
    result.rubric.is_made_of(factors, grades)
      and identical(result.precedents(), precedents)
      and identical(result.overruled(), overruled)
  }

  // A refusal blames the setup or an entry only if it's at fault.
  claim if fails InvalidSetup(_) { not is_valid_setup(factors, grades) }
  claim if fails :repeated_id(id) { stored.count(each => each.id == id) > 1 }
  claim if fails :does_not_fit(id, _) {
    any each in stored { each.id == id and not fits_setup(each, factors, grades) }
  }

  var book = Casebook.new(factors, grades)
  proof rubric_stands_for_setup(book.rubric, factors, grades)
  for at, precedent in precedents {
    invariant book.archive.is_empty()
    invariant book.holdings.size == at
    invariant every i in 0..at {
      identical(book.holdings.value_at(i).precedent, precedents[i])
    }

    book.holdings[precedent.id] = book.enroll(book.restored_holding(precedent))
  }

  for at, entry in overruled {
    invariant book.archive.size == at
    invariant every i in 0..at { identical(book.archive.value_at(i), overruled[i]) }

    prove identical(stored[precedents.size + at], entry.precedent)
    prove if book.holdings.position(entry.precedent.id) is some(i) {
      stored[i].id == entry.precedent.id
    }

    prove if book.archive.position(entry.precedent.id) is some(i) {
      stored[precedents.size + i].id == entry.precedent.id
    }

    // An overruled precedent is checked like any other, but it doesn't bind.
    _ = book.restored_holding(entry.precedent)
    book.archive[entry.precedent.id] = entry
    book.overrulers.add(entry.overruled_by)
  }

  book
}

// Checks a stored precedent. Unlike a new case, it may have the id of a decision that overruled
// others, since it's usually that decision.
fn Casebook.restored_holding(self, precedent: Precedent) -> Holding fails InvalidEntry {
  id = precedent.id
  if @holdings.has(id) or @archive.has(id) { fail :repeated_id(id) }
  Holding.of(precedent, @rubric, @vocabulary) catch reason { fail :does_not_fit(id, reason) }
}
