// Forgets precedents, because the others imply them or because they were mistakes.

part of precedent

// Returns the ids of precedents that the others imply, oldest first. Removing any or all of them
// changes no case's lowest or highest grade. Of precedents that are just alike, the oldest is kept.
pub fn Casebook.redundant(self) -> List<Text> {
  claim every id in result { @holdings.has(id) }
  claim follows_order_of(@holdings, result)
  claim every id, _ in @holdings {
    result.has(id) == is_implied(@holdings, id, result, @rubric.grades.size - 1)
  }

  claim every id, holding in @holdings {
    every older_id, older in @holdings {
      if comes_before(@holdings, older_id, id) and are_twins(older, holding) { result.has(id) }
    }
  }

  find_redundant(@holdings, @rubric.best_rank())
}

// Removes precedents as `remove` does, but only if each is marked redundant at this moment. So it's
// safe to pass a list that may be out of date.
pub fn Casebook.remove_redundant(edit self, ids: [Text]) fails InvalidId | RemovalRefusal {
  claim succeeds == every id in ids { (old self).redundant().has(id) }
  claim if succeeds { @is_rest_of(old self, ids) } else { identical(self, old self) }
  claim identical(@archive, old @archive)

  // Whatever the list, no case's bounds change.
  claim every case: Case {
    if @rubric.accepts(case) { have_same_grades(@bounds(case), (old self).bounds(case)) }
  }

  // An id that isn't in force is refused first. Otherwise a refusal names all that aren't marked.
  claim if fails InvalidId(reason) {
    reason is :not_in_force(id) and ids.has(id) and not @holdings.has(id)
  }

  claim if fails :not_redundant(named) {
    (every id in ids { @holdings.has(id) })
      and follows_order_of(@holdings, named)
      and every id: Text { named.has(id) == (ids.has(id) and not @redundant().has(id)) }
  }

  @check_in_force(ids)
  unmarked = Set.of(ids).difference(Set.of(@redundant()))
  if not unmarked.is_empty() {
    fail :not_redundant(@holdings.keys().filter(id => unmarked.has(id)))
  }

  @remove(ids)
}

// Forgets precedents that were recorded by mistake, even if that changes bounds. Unlike overruling,
// it leaves no record. It frees their ids, except for those of decisions that overruled others.
pub fn Casebook.remove(edit self, ids: [Text]) fails InvalidId {
  claim succeeds == every id in ids { (old @holdings).has(id) }
  claim if succeeds { @is_rest_of(old self, ids) } else { identical(self, old self) }
  claim identical(@archive, old @archive)

  // Removing precedents that are marked redundant changes no case's bounds.
  claim if succeeds and every id in ids { (old self).redundant().has(id) } {
    every case: Case {
      if @rubric.accepts(case) { have_same_grades(@bounds(case), (old self).bounds(case)) }
    }
  }

  @check_in_force(ids)
  take_out(edit @holdings, Set.of(ids))
  prove every _, holding in @holdings { holding.is_enrolled(@rubric, @vocabulary) }

  // Tags that only the removed cases had are now unused, and those mustn't slow comparisons.
  if has_scattered_tags(@holdings, @vocabulary) { @renew_vocabulary() }

  prove every case: Case {
    if @rubric.accepts(case) and every id in ids { (old self).redundant().has(id) } {
      have_same_grades(@bounds(case), (old self).bounds(case))
    }
  } by {
    removing_redundant_keeps_bounds(old self, self, ids, case)
  }
}

// Starts the vocabulary again, from just the precedents in force.
fn Casebook.renew_vocabulary(edit self) {
  claim @has_same_precedents(old self) and @holdings.keys() == (old @holdings).keys()

  @vocabulary = @rubric.empty_vocabulary()
  enroll_all(edit @holdings, @rubric, edit @vocabulary)
}
