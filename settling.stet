// Ends the contradictions in a history, by setting some of its precedents aside.

part of precedent

// Reports on a smallest set of precedents whose going leaves no contradiction, oldest first. The
// set has none of those in `protecting`. If several are smallest, `:lenient` takes the one that
// leaves every case's bounds highest, and `:strict` the one that leaves them lowest. To adopt it,
// pass its ids to `settle`.
pub fn Casebook.propose(
  self,
  protecting: [Text] = [],
  leaning: Leaning = :lenient,
) -> List<SetAside> fails InvalidId | InvalidProtection {
  @check_in_force(protecting)
  ids = fewest_to_set_aside(@holdings, Set.of(protecting), leaning)
  @report_on(ids, @without(ids))
}

// Overrules the named precedents in one step, under the settlement's id, and reports on them,
// oldest first. It's refused unless that leaves no contradiction, and each of them contradicts a
// precedent that stays. The settlement isn't a precedent itself.
pub fn Casebook.settle(edit self, id: Str, setting_aside: [Text]) -> List<SetAside>
    fails InvalidId | SettlementRefusal {
  @check_free(id)
  @check_in_force(setting_aside)
  named = Set.of(setting_aside)
  staying = @without(named)
  if first_contradiction(staying.holdings) is some(pair) { fail :leaves_contradiction(pair) }

  // Otherwise a mistyped id could quietly strike out an innocent precedent.
  for each in named {
    holding = @holdings[each]
    if not staying.holdings.any((_, other) => other.forbids(holding.strength, holding.rank)) {
      fail :needless_setting_aside(each)
    }
  }

  entries = @report_on(named, staying)
  @overrule(named, id)
  entries
}

// Returns a casebook of just the other precedents in force. It has no record of overrulings, which
// may be long, and has no bearing on bounds.
fn Casebook.without(self, ids: Set<Text>) -> Casebook {
  Casebook {
    rubric: @rubric,
    holdings: @holdings.filter((id, _) => not ids.has(id)),
    archive: Map(),
    overrulers: Set(),
  }
}

// Each of these precedents has to contradict one that stays, so its grade is outside its bounds.
fn Casebook.report_on(self, ids: Set<Text>, staying: Casebook) -> List<SetAside> {
  var entries = List<SetAside>()
  for id, holding in @holdings {
    if not ids.has(id) { continue }
    allowed = staying.bounds_at(holding.strength)
    misgrade: Misgrade = if holding.rank < allowed.lowest.rank { :too_low } else { :too_high }
    entries.push(SetAside { id, grade: holding.precedent.grade, misgrade, bounds: allowed })
  }

  entries
}
