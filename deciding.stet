// Makes one decision, which may overrule precedents.

part of precedent

// Makes a decision, which becomes a precedent. A grade outside the case's bounds is refused, unless
// `overruling` names all of the precedents that it contradicts, and no others.
pub fn Casebook.decide(edit self, id: Str, case: Case, grade: Str, overruling: [Text] = [])
    fails InvalidCase | InvalidId | Refusal {
  claim succeeds
    == ((old self).can_record(id, case, grade) and every other: Text {
      overruling.has(other) == (old self).is_contradicted(other, case, grade)
    })

  claim if succeeds { @holds(id, case, grade) } else { identical(self, old self) }
  claim if succeeds {
    every other: Text {
      if overruling.has(other) {
        @has_overruled(old self, other, id)
      } else {
        other == id or @has_kept(old self, other)
      }
    }
  }

  // The decision is the newest precedent, and what it overruled goes at the end of the archive.
  claim if succeeds {
    @holdings.keys() == (old self).ids_without(overruling) + [id]
      and @archive.keys() == (old @archive).keys() + Set.of(overruling).keys()
  }

  // No decision adds a contradiction.
  claim every stronger, _ in @holdings {
    every weaker, _ in @holdings {
      if @fared_worse(stronger, weaker) { (old self).fared_worse(stronger, weaker) }
    }
  }

  // A refusal gives the first of these reasons that's true.
  claim if fails :taken(other) { other == id and @is_taken(id) }
  claim if fails InvalidCase(reason) { not @is_taken(id) and @misfit_in(case, grade) == reason }
  claim if fails :not_in_force(other) {
    @can_record(id, case, grade) and @first_not_in_force(overruling) == other
  }

  claim if fails Refusal(reason) {
    @can_record(id, case, grade)
      and @first_not_in_force(overruling) is none
      and is_fault_in_overruling(reason, Set.of(@contradicted_by(case, grade)), Set.of(overruling))
  }

  decision = @new_holding(id, case, grade)
  overruled = Set.of(overruling)
  @check_in_force(overruling)
  check_overruling(Set.of(@contradicted_by(case, grade)), overruled)

  @overrule(overruled, id)
  @holdings[id] = @enroll(decision)
}

fn check_overruling(contradicted: Set<Text>, overruled: Set<Text>) fails Refusal {
  claim succeeds == every id: Text { overruled.has(id) == contradicted.has(id) }
  claim if fails reason { is_fault_in_overruling(reason, contradicted, overruled) }

  standing = contradicted.difference(overruled)
  if not standing.is_empty() { fail :contradicts(standing.keys()) }

  // Otherwise a mistyped id could quietly strike out a precedent that has nothing to do with this.
  for id in overruled {
    if not contradicted.has(id) { fail :needless_overruling(id) }
  }
}

// Moves precedents to the archive. Unlike `remove`, it never renews the vocabulary. An overruled
// case is still on record, so its tags don't count as unused, and `decide` has already made its own
// holding with the present numbers. README.md says what that can cost.
fn Casebook.overrule(edit self, ids: Set<Text>, overruled_by: Str) {
  proved require every id in ids { @holdings.has(id) }
  claim identical(@rubric, old @rubric) and identical(@vocabulary, old @vocabulary)
  claim every id: Text {
    if ids.has(id) { @has_overruled(old self, id, overruled_by) } else { @has_kept(old self, id) }
  }

  claim @holdings.keys() == (old @holdings).keys().filter(id => not ids.has(id))
  claim @archive.keys() == (old @archive).keys() + ids.keys()

  for at in 0..ids.size {
    invariant @archive.keys() == (old @archive).keys() + ids.keys()[..at]
    invariant @overrulers.keys() == overrulers_of(@archive.values())
    invariant every other: Text {
      @overrulers.has(other) == any _, entry in @archive { entry.overruled_by == other }
    }

    invariant every other: Text {
      if ids.position(other) is some(i) and i < at {
        @has_archived(@holdings[other].precedent, overruled_by)
      } else {
        identical(@archive.get(other), (old @archive).get(other))
      }
    }

    id = ids.key_at(at)
    prove ids.position(id) == at and not @archive.has(id)
    @archive[id] = Overruled { precedent: @holdings[id].precedent, overruled_by }
    @overrulers.add(overruled_by)
  }

  take_out(edit @holdings, ids)
}
