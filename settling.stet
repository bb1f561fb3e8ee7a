// Ends the contradictions in a history, by setting some of its precedents aside.

part of precedent

// Reports on a smallest set of precedents whose going leaves no contradiction, oldest first. The
// set has none of those in `protecting`. If several are smallest, `:lenient` takes the one that
// leaves every case's bounds highest, and `:strict` the one that leaves them lowest. To adopt it,
// pass its ids to `settle`.
pub fn Casebook.propose(
  self,
  protecting: [Text] = [],
  leaning: Leaning = :lenient,
) -> List<SetAside> fails InvalidId | InvalidProtection {
  claim succeeds == every id in protecting {
    @holdings.has(id) and every other in protecting { not @fared_worse(id, other) }
  }

  // A refusal gives the first of these reasons that's true.
  claim if fails InvalidId(reason) {
    reason is :not_in_force(id) and @first_not_in_force(protecting) == id
  }

  claim if fails :protects_contradiction(pair) {
    @first_not_in_force(protecting) is none and @is_first_protected(pair, protecting)
  }

  // It has no protected precedent, and `settle` accepts it under any free id.
  claim if succeeds {
    @would_do(ids_of(result), protecting) and @can_settle(ids_of(result))
  }

  claim if succeeds {
    any staying: Casebook {
      staying.is_rest_of(self, ids_of(result)) and @is_report(result, ids_of(result), staying)
    }
  }

  // No smaller set would do. For what the leaning means to bounds, see
  // `leaning_decides_the_bounds`.
  claim if succeeds {
    every other: List<Text> {
      if @would_do(other, protecting) { @is_as_good(result, other, leaning) }
    }
  }

  @check_in_force(protecting)
  protected = Set.of(protecting)
  ids = fewest_to_set_aside(@holdings, protected, leaning)
  proof remedy_can_settle(self, ids, protected.keys())
  spec staying = @without(ids)
  entries = @report_on(ids, line_up(@holdings, ids), proof_only(staying))
  proof rest_goes_by_members(self, staying, ids.keys(), ids_of(entries))
  proof report_is_smallest(self, protecting, protected, leaning, ids, entries, staying)
  entries
}

// Overrules the named precedents in one step, under the settlement's id, and reports on them,
// oldest first. It's refused unless that leaves no contradiction, and each of them contradicts a
// precedent that stays. The settlement isn't a precedent itself.
pub fn Casebook.settle(edit self, id: Str, setting_aside: [Text]) -> List<SetAside>
    fails InvalidId | SettlementRefusal {
  claim succeeds == (not (old self).is_taken(id) and (old self).can_settle(setting_aside))
  claim if succeeds {
    @is_taken(id) == not setting_aside.is_empty()
  } else {
    identical(self, old self)
  }

  claim if succeeds {
    @is_rest_of(old self, setting_aside) and (old self).is_report(result, setting_aside, self)
  }

  claim if succeeds {
    every other: Text {
      if setting_aside.has(other) {
        @has_overruled(old self, other, id)
      } else {
        @has_kept(old self, other)
      }
    }
  }

  // They go at the end of the archive, in the order that they were first named.
  claim if succeeds {
    @archive.keys() == (old @archive).keys() + Set.of(setting_aside).keys()
  }

  // No contradiction is left, and no innocent precedent goes.
  claim if succeeds {
    every stronger, _ in @holdings {
      every weaker, _ in @holdings { not @fared_worse(stronger, weaker) }
    }
  }

  claim every other, holding in old @holdings {
    @holdings.has(other) or any kept, _ in @holdings {
      @is_contradicted(kept, holding.precedent.case, holding.precedent.grade)
    }
  }

  // A refusal gives the first of these reasons that's true.
  claim if fails :taken(other) { other == id and @is_taken(id) }
  claim if fails :not_in_force(other) {
    not @is_taken(id) and @first_not_in_force(setting_aside) == other
  }

  claim if fails SettlementRefusal(reason) {
    not @is_taken(id)
      and @first_not_in_force(setting_aside) is none
      and @is_fault_in_settlement(reason, setting_aside)
  }

  @check_free(id)
  @check_in_force(setting_aside)
  named = Set.of(setting_aside)
  lineups = line_up(@holdings, named)
  spec staying = @without(named)
  proof rest_goes_by_members(self, staying, named.keys(), setting_aside)
  @check_settlement(setting_aside, lineups)

  entries = @report_on(named, lineups, proof_only(staying))
  @overrule(named, id)
  prove if setting_aside.first() is some(first) {
    named.has(first) and @has_overruled(old self, first, id)
  }

  proof rest_goes_by_members(old self, self, named.keys(), setting_aside)
  proof report_carries_over(old self, entries, named.keys(), staying, setting_aside, self)
  proof settlement_does_no_harm(old self, setting_aside, self)
  entries
}

fn Casebook.check_settlement(self, ids: [Text], staying: Lineups) fails SettlementRefusal {
  proved require staying.leave_out(ids, @holdings), every id in ids { @holdings.has(id) }
  claim succeeds == @can_settle(ids)
  claim if fails reason { @is_fault_in_settlement(reason, ids) }

  if first_contradiction(@holdings, staying.oldest_first) is some(pair) {
    fail :leaves_contradiction(pair)
  }

  // Otherwise a mistyped id could quietly strike out an innocent precedent.
  named = Set.of(ids)
  for at in 0..named.size {
    invariant every i in 0..at { @is_at_fault(named.key_at(i), ids) }

    id = named.key_at(at)
    prove @contradicts(@holdings[id], staying) == @is_at_fault(id, ids)
    if not @contradicts(@holdings[id], staying) { fail :needless_setting_aside(id) }
  }
}

// Like a report, this starts from the best and the worst grades, so it never costs more than one.
fn Casebook.contradicts(self, holding: Holding, staying: Lineups) -> Bool {
  proved require is_lineup(staying.best_first, @holdings), is_lineup(staying.worst_first, @holdings)

  staying.best_first.any(at => fared_unfairly(holding, @holdings.value_at(at)))
    or staying.worst_first.any(at => fared_unfairly(@holdings.value_at(at), holding))
}

// Goes through those that stay by grade, so it makes the same comparisons in any order of history.
fn Casebook.report_on(
  self,
  ids: Set<Text>,
  lineups: Lineups,
  staying: ProofOnly<Casebook>,
) -> List<SetAside> {
  proved require staying.is_rest_of(self, ids.keys())
  proved require lineups.leave_out(ids.keys(), @holdings), @can_settle(ids.keys())
  claim @is_report(result, ids.keys(), staying)

  proof lineup_picks_rest(self, ids.keys(), staying, lineups.best_first)
  proof lineup_picks_rest(self, ids.keys(), staying, lineups.worst_first)
  var entries = List<SetAside>()
  for id, holding in @holdings {
    invariant follows_order_of(@holdings, ids_of(entries))
    invariant every other: Text {
      ids_of(entries).has(other) == (ids.has(other) and not _rest.has(other))
    }

    invariant every entry in entries { @is_entry(entry, staying) }

    if not ids.has(id) { continue }
    allowed = @bounds_at(holding.strength, lineups.best_first, lineups.worst_first)
    prove staying.are_bounds(allowed, holding.precedent.case)
    proof grade_is_out_of_bounds(self, ids.keys(), staying, id, allowed)
    misgrade: Misgrade = if holding.rank < allowed.lowest.rank { :too_low } else { :too_high }
    entries.push(SetAside { id, grade: holding.precedent.grade, misgrade, bounds: allowed })
  }

  entries
}
