// Treats past decisions as rules: a case that's at least as strong as an earlier one, on every
// factor, must fare at least as well. There are no weights and no formula.

pub module

part definitions, laws, settling, settling_laws, sitting, sitting_laws, vocabulary_laws

// The claims only cover calls that return, so no index or sum may be left to fail at run time.
must only panic explicitly

import ./src/bounds { lower_bound, upper_bound }
import ./src/case
import ./src/comparison { compare_with, describes, descriptions_are_same }
import ./src/contradictions {
  are_in_order, fared_unfairly, find_contradictions, first_contradiction, is_among,
  is_listed_before, pairs_are_same,
}
import ./src/errors
import ./src/factor
import ./src/holding {
  Holding, Holdings, enroll_all, agree_on, append, compare_alike, has_scattered_tags,
  have_same_precedents, is_appended, take_out,
}
import ./src/lineup { Lineups, is_lined_up, is_lineup, leaves_out, line_up, line_up_all }
import ./src/lists { comes_before, follows_order_of, has_no_repeats }
import ./src/proposal {
  are_at_fault, clash, fewest_to_set_aside, is_no_worse, is_preferred, is_remedy, keeps_preferred,
}
import ./src/redundancy {
  are_twins, find_redundant, is_implied, marks_are_unique, marks_carry_over,
}
import ./src/report
import ./src/rubric { Rubric, is_valid_setup }
import ./src/strength { Strength }
import ./src/vocabulary { Vocabulary }

pub type Factor = factor.Factor
pub type Value = case.Value
pub type Case = case.Case
pub type Precedent = holding.Precedent
pub type Overruled = holding.Overruled
pub type Bound = bounds.Bound
pub type Bounds = bounds.Bounds
pub type Standing = comparison.Standing
pub type Difference = comparison.Difference
pub type Comparison = comparison.Comparison
pub type Contradiction = contradictions.Contradiction
pub type Leaning = proposal.Leaning
pub type Misgrade = report.Misgrade
pub type SetAside = report.SetAside
pub type InvalidSetup = errors.InvalidSetup
pub type InvalidCase = errors.InvalidCase
pub type InvalidId = errors.InvalidId
pub type InvalidEntry = errors.InvalidEntry
pub type InvalidProtection = errors.InvalidProtection
pub type Refusal = errors.Refusal
pub type RemovalRefusal = errors.RemovalRefusal
pub type SettlementRefusal = errors.SettlementRefusal
pub type OutOfBounds = errors.OutOfBounds
pub type SittingRefusal = errors.SittingRefusal

// The factors and grades of one kind of request, and the precedents for it.
pub type Casebook {
  rubric: Rubric,
  vocabulary: Vocabulary,
  holdings: Holdings,
  archive: Map<Text, Overruled>,
  // Each `overruled_by` in the archive, so that checking an id needn't search it.
  overrulers: Set<Text>,
}
  claim @rubric.has_vocabulary(@vocabulary)
  // Each precedent is applied with the facts and the grade that it was recorded with.
  claim every id, holding in @holdings {
    holding.precedent.id == id and holding.is_enrolled(@rubric, @vocabulary)
  }
  // An overruled precedent never comes back into force.
  claim every id, entry in @archive { entry.precedent.id == id and not @holdings.has(id) }
  claim every _, entry in @archive { fits(entry.precedent, @rubric) }
  // `overrulers` depends only on the archive, even in its order.
  claim every id: Text {
    @overrulers.has(id) == any _, entry in @archive { entry.overruled_by == id }
  }
  claim @overrulers.keys() == overrulers_of(@archive.values())
  claim every method { identical(@rubric, old @rubric) }
  // The record of overrulings only grows, and no new case gets an id that it mentions.
  claim every method {
    every id, entry in old @archive { identical(@archive.get(id), entry) }
  }
  claim every method {
    every id, _ in @holdings {
      if (old self).archive_mentions(id) { agree_on(@holdings, old @holdings, id) }
    }
  }

// Returns a casebook with no precedents. List the grades from worst to best.
pub fn Casebook.new(factors: [Factor], grades: [Text]) -> Casebook fails InvalidSetup {
  claim succeeds == is_valid_setup(factors, grades)
  claim if succeeds {
    result.holdings.is_empty()
      and result.archive.is_empty()
      and result.rubric.is_made_of(factors, grades)
  }

  setup = Rubric.new(factors, grades)
  Casebook {
    vocabulary: setup.empty_vocabulary(),
    rubric: setup,
    holdings: Map(),
    archive: Map(),
    overrulers: Set(),
  }
}

// Returns a casebook as it was when `precedents` and `overruled` returned these lists. Each
// `overruled_by` is taken as given, since the lists can't show whether it's true.
pub fn Casebook.restore(
  factors: [Factor],
  grades: [Text],
  precedents: [Precedent],
  overruled: [Overruled],
) -> Casebook fails InvalidSetup | InvalidEntry {
  spec stored = precedents + overruled.map(entry => entry.precedent)

  claim succeeds
    == (is_valid_setup(factors, grades)
      and has_no_repeats(stored.map(each => each.id))
      and every each in stored { fits_setup(each, factors, grades) })

  claim if succeeds {
    result.rubric.is_made_of(factors, grades)
      and identical(result.precedents(), precedents)
      and identical(result.overruled(), overruled)
  }

  // A refusal blames the setup or an entry only if it's at fault.
  claim if fails InvalidSetup(_) { not is_valid_setup(factors, grades) }
  claim if fails :repeated_id(id) { stored.count(each => each.id == id) > 1 }
  claim if fails :does_not_fit(id, _) {
    any each in stored { each.id == id and not fits_setup(each, factors, grades) }
  }

  var book = Casebook.new(factors, grades)
  proof rubric_stands_for_setup(book.rubric, factors, grades)
  for at, precedent in precedents {
    invariant book.archive.is_empty()
    invariant book.holdings.size == at
    invariant every i in 0..at {
      identical(book.holdings.value_at(i).precedent, precedents[i])
    }

    book.holdings[precedent.id] = book.enroll(book.restored_holding(precedent))
  }

  for at, entry in overruled {
    invariant book.archive.size == at
    invariant every i in 0..at { identical(book.archive.value_at(i), overruled[i]) }

    prove identical(stored[precedents.size + at], entry.precedent)
    prove if book.holdings.position(entry.precedent.id) is some(i) {
      stored[i].id == entry.precedent.id
    }

    prove if book.archive.position(entry.precedent.id) is some(i) {
      stored[precedents.size + i].id == entry.precedent.id
    }

    // An overruled precedent is checked like any other, but it doesn't bind.
    _ = book.restored_holding(entry.precedent)
    book.archive[entry.precedent.id] = entry
    book.overrulers.add(entry.overruled_by)
  }

  book
}

// Checks a stored precedent. Unlike a new case, it may have the id of a decision that overruled
// others, since it's usually that decision.
fn Casebook.restored_holding(self, precedent: Precedent) -> Holding fails InvalidEntry {
  id = precedent.id
  if @holdings.has(id) or @archive.has(id) { fail :repeated_id(id) }
  Holding.of(precedent, @rubric, @vocabulary) catch reason { fail :does_not_fit(id, reason) }
}

// Records a case that was decided in the past, even if it contradicts others. For a new decision,
// use `decide`.
pub fn Casebook.record_past(edit self, id: Str, case: Case, grade: Str)
    fails InvalidCase | InvalidId {
  claim succeeds == (old self).can_record(id, case, grade)
  claim if succeeds { @holds(id, case, grade) } else { identical(self, old self) }
  claim every other: Text { other == id or @has_kept(old self, other) }
  claim if succeeds { @holdings.keys() == (old @holdings).keys() + [id] }
  claim identical(@archive, old @archive)

  @holdings[id] = @enroll(@new_holding(id, case, grade))
}

fn Casebook.new_holding(self, id: Str, case: Case, grade: Str) -> Holding
    fails InvalidCase | InvalidId {
  @check_free(id)
  Holding.of(Precedent { id, case, grade }, @rubric, @vocabulary)
}

fn Casebook.check_free(self, id: Str) fails InvalidId {
  if @holdings.has(id) or @archive.has(id) or @overrulers.has(id) { fail :taken(id) }
}

// Adds the values of a holding that's coming into force to the vocabulary. A refusal has to change
// nothing, so this follows every check.
fn Casebook.enroll(edit self, take holding: Holding) -> Holding {
  proved require holding.is_made_with(@rubric, @vocabulary)
  claim identical(result.precedent, old holding.precedent)
    and result.is_enrolled(@rubric, @vocabulary)

  holding.enroll(@rubric, edit @vocabulary)
  holding
}

// Returns the precedents in force, oldest first.
pub fn Casebook.precedents(self) -> List<Precedent> {
  claim result.size == @holdings.size
  claim every at, each in result { identical(each, @holdings.value_at(at).precedent) }

  @holdings.map((_, holding) => holding.precedent)
}

// Returns the lowest and highest grades that precedent allows a case, and cites what binds it.
pub fn Casebook.bounds(self, case: Case) -> Bounds fails InvalidCase {
  claim succeeds == @rubric.accepts(case)
  claim if succeeds {
    @is_lower_bound(result.lowest, case) and @is_upper_bound(result.highest, case)
  }

  claim if succeeds {
    every grade: Text {
      result.allowed.has(grade)
        == (@rubric.grades.position(grade) is some(rank)
          and result.lowest.rank <= rank <= result.highest.rank)
    }
  }

  claim if succeeds {
    follows_order_of(@holdings, result.lowest.binding)
      and follows_order_of(@holdings, result.highest.binding)
  }

  claim if succeeds {
    every at, grade in result.allowed { @rubric.grades.position(grade) == result.lowest.rank + at }
  }

  all = line_up_all(@holdings)
  prove @is_picked_from(self, all)
  @bounds_at(@rubric.strength_of(case, @vocabulary), all, all)
}

// Returns the bounds under just some of the precedents, which are lined up once for each bound.
fn Casebook.bounds_at(self, strength: Strength, floors: [Size], ceilings: [Size]) -> Bounds {
  proved require is_lineup(floors, @holdings), is_lineup(ceilings, @holdings)
  claim every picked: Casebook {
    every case: Case {
      if picked.is_picked_from(self, floors)
          and picked.is_picked_from(self, ceilings)
          and @rubric.has_strength(case, strength, @vocabulary) {
        picked.are_bounds(result, case)
      }
    }
  }

  (low, below) = lower_bound(@holdings, floors, strength)
  (high, above) = upper_bound(@holdings, ceilings, strength, @rubric.best_rank())
  grades = @rubric.grades.keys()
  Bounds {
    lowest: Bound { grade: grades[low], rank: low, binding: below },
    highest: Bound { grade: grades[high], rank: high, binding: above },
    allowed: if low <= high { copy grades[low..=high] } else { [] },
  }
}

// Says how a case differs from one precedent.
pub fn Casebook.compare(self, case: Case, id: Str) -> Comparison fails InvalidCase | InvalidId {
  claim succeeds == (@rubric.accepts(case) and @holdings.has(id))
  claim if succeeds { describes(result, @rubric, case, @holdings[id]) }

  holding = @holdings.get(id) else fail InvalidId.not_in_force(id)
  compare_with(@rubric, @vocabulary, case, @rubric.strength_of(case, @vocabulary), holding)
}

// Says how a case differs from each precedent in force. Those that differ on the fewest factors
// come first, and among those the oldest.
pub fn Casebook.explain(self, case: Case) -> List<Comparison> fails InvalidCase {
  claim succeeds == @rubric.accepts(case)
  claim if succeeds {
    every each in result {
      @holdings.get(each.id) is some(holding) and describes(each, @rubric, case, holding)
    }
  }

  claim if succeeds {
    every id, _ in @holdings {
      any each in result { each.id == id }
    }
  }

  claim if succeeds {
    every later in 0..result.size {
      every earlier in 0..later { @is_explained_before(result[earlier], result[later]) }
    }
  }

  strength = @rubric.strength_of(case, @vocabulary)
  var comparisons =
    @holdings.map((_, holding) => compare_with(@rubric, @vocabulary, case, strength, holding))
  comparisons.sort_by_int(each => each.differences.size)
  comparisons
}

// Returns the ids of the precedents that this decision would contradict, oldest first. They're the
// ones that `decide` would have to overrule.
pub fn Casebook.contradicted_by(self, case: Case, grade: Str) -> List<Text> fails InvalidCase {
  claim succeeds == (@rubric.accepts(case) and @rubric.grades.has(grade))
  claim if succeeds {
    every id: Text { result.has(id) == @is_contradicted(id, case, grade) }
  }

  claim if succeeds { follows_order_of(@holdings, result) }

  @contradicted_at(@rubric.strength_of(case, @vocabulary), @rubric.rank_of(grade))
}

fn Casebook.contradicted_at(self, strength: Strength, rank: Size) -> List<Text> {
  claim every id: Text {
    result.has(id) == (@holdings.get(id) is some(holding) and holding.forbids(strength, rank))
  }

  claim follows_order_of(@holdings, result)

  var ids = List<Text>()
  for id, holding in @holdings {
    if holding.forbids(strength, rank) { ids.push(id) }
  }

  ids
}

// Makes a decision, which becomes a precedent. A grade outside the case's bounds is refused, unless
// `overruling` names all of the precedents that it contradicts, and no others.
pub fn Casebook.decide(edit self, id: Str, case: Case, grade: Str, overruling: [Text] = [])
    fails InvalidCase | InvalidId | Refusal {
  claim succeeds
    == ((old self).can_record(id, case, grade) and every other: Text {
      overruling.has(other) == (old self).is_contradicted(other, case, grade)
    })

  claim if succeeds { @holds(id, case, grade) } else { identical(self, old self) }
  claim if succeeds {
    every other: Text {
      if overruling.has(other) {
        @has_overruled(old self, other, id)
      } else {
        other == id or @has_kept(old self, other)
      }
    }
  }

  // The decision is the newest precedent, and what it overruled goes at the end of the archive.
  claim if succeeds {
    @holdings.keys() == (old self).ids_without(overruling) + [id]
      and @archive.keys() == (old @archive).keys() + Set.of(overruling).keys()
  }

  // An id or a case is only blamed if it's at fault, so a well-formed decision gets a Refusal.
  claim if fails :taken(other) { other == id and @is_taken(id) }
  claim if fails :not_in_force(other) { overruling.has(other) and not @holdings.has(other) }
  claim if fails InvalidCase(_) { not (@rubric.accepts(case) and @rubric.grades.has(grade)) }

  // A refusal gives a true reason, and names all that's left to overrule.
  claim if fails :contradicts(standing) {
    not standing.is_empty() and every other: Text {
      standing.has(other) == (@is_contradicted(other, case, grade) and not overruling.has(other))
    }
  }

  claim if fails :needless_overruling(other) {
    overruling.has(other) and not @is_contradicted(other, case, grade)
  }

  // No decision adds a contradiction.
  claim every stronger, _ in @holdings {
    every weaker, _ in @holdings {
      if @fared_worse(stronger, weaker) { (old self).fared_worse(stronger, weaker) }
    }
  }

  // Which of several reasons it gives doesn't depend on the vocabulary.
  claim (fails :taken(_)) == (old self).is_taken(id)
  claim if fails InvalidCase(reason) {
    if @rubric.accepts(case) {
      reason == :unknown_grade(grade)
    } else {
      @rubric.fault_in(case) == reason
    }
  }

  claim if fails :not_in_force(other) {
    @can_record(id, case, grade) and @first_not_in_force(overruling) == other
  }

  claim if fails Refusal(reason) {
    @can_record(id, case, grade)
      and @first_not_in_force(overruling) is none
      and check_overruling(Set.of(@contradicted_by(case, grade)), Set.of(overruling)) fails same
      and same == reason
  }

  decision = @new_holding(id, case, grade)
  overruled = Set.of(overruling)
  @check_in_force(overruling)
  check_overruling(Set.of(@contradicted_by(case, grade)), overruled)

  @overrule(overruled, id)
  @holdings[id] = @enroll(decision)
}

// Moves precedents to the archive. Unlike `remove`, it never renews the vocabulary. An overruled
// case is still on record, so its tags don't count as unused, and `decide` has already made its own
// holding with the present numbers. README.md says what that can cost.
fn Casebook.overrule(edit self, ids: Set<Text>, overruled_by: Str) {
  proved require every id in ids { @holdings.has(id) }
  claim identical(@rubric, old @rubric) and identical(@vocabulary, old @vocabulary)
  claim every id: Text {
    if ids.has(id) { @has_overruled(old self, id, overruled_by) } else { @has_kept(old self, id) }
  }

  claim @holdings.keys() == (old @holdings).keys().filter(id => not ids.has(id))
  claim @archive.keys() == (old @archive).keys() + ids.keys()

  for at in 0..ids.size {
    invariant @archive.keys() == (old @archive).keys() + ids.keys()[..at]
    invariant @overrulers.keys() == overrulers_of(@archive.values())
    invariant every other: Text {
      @overrulers.has(other) == any _, entry in @archive { entry.overruled_by == other }
    }

    invariant every other: Text {
      if ids.position(other) is some(i) and i < at {
        @has_archived(@holdings[other].precedent, overruled_by)
      } else {
        identical(@archive.get(other), (old @archive).get(other))
      }
    }

    id = ids.key_at(at)
    prove ids.position(id) == at and not @archive.has(id)
    @archive[id] = Overruled { precedent: @holdings[id].precedent, overruled_by }
    @overrulers.add(overruled_by)
  }

  take_out(edit @holdings, ids)
}

fn Casebook.check_in_force(self, ids: [Text]) fails InvalidId {
  if ids.first_where(id => not @holdings.has(id)) is some(id) { fail :not_in_force(id) }
}

fn check_overruling(contradicted: Set<Text>, overruled: Set<Text>) fails Refusal {
  claim succeeds == every id: Text { overruled.has(id) == contradicted.has(id) }
  claim if fails :needless_overruling(id) { overruled.has(id) and not contradicted.has(id) }
  claim if fails :contradicts(ids) {
    not ids.is_empty() and every id: Text {
      ids.has(id) == (contradicted.has(id) and not overruled.has(id))
    }
  }

  standing = contradicted.difference(overruled)
  if not standing.is_empty() { fail :contradicts(standing.keys()) }

  // Otherwise a mistyped id could quietly strike out a precedent that has nothing to do with this.
  for id in overruled {
    if not contradicted.has(id) { fail :needless_overruling(id) }
  }
}

// Returns the precedents that have been overruled, in the order that they were.
pub fn Casebook.overruled(self) -> List<Overruled> {
  claim result.size == @archive.size
  claim every at, each in result { identical(each, @archive.value_at(at)) }

  @archive.values()
}

// Returns each pair of precedents in force that contradict each other, in order of the stronger's
// age and then the weaker's. It compares every pair.
pub fn Casebook.contradictions(self) -> List<Contradiction> {
  claim every pair: Contradiction { result.has(pair) == @fared_worse(pair.stronger, pair.weaker) }
  claim are_in_order(result, @holdings)

  find_contradictions(@holdings)
}

// Whether no two precedents in force contradict each other. It stops at the first pair that does.
pub fn Casebook.is_consistent(self) -> Bool {
  claim result == every id, _ in @holdings {
    every other, _ in @holdings { not @fared_worse(id, other) }
  }

  // `first_contradiction` would do, but it's slower to go through a lineup.
  not @holdings.any((_, holding) => @holdings.any((_, other) => fared_unfairly(holding, other)))
}

// Returns the ids of precedents that the others imply, oldest first. Removing any or all of them
// changes no case's lowest or highest grade. Of precedents that are just alike, the oldest is kept.
pub fn Casebook.redundant(self) -> List<Text> {
  claim every id in result { @holdings.has(id) }
  claim follows_order_of(@holdings, result)
  claim every id, _ in @holdings {
    result.has(id) == is_implied(@holdings, id, result, @rubric.grades.size - 1)
  }

  claim every id, holding in @holdings {
    every older_id, older in @holdings {
      if comes_before(@holdings, older_id, id) and are_twins(older, holding) { result.has(id) }
    }
  }

  find_redundant(@holdings, @rubric.best_rank())
}

// Removes precedents as `remove` does, but only if each is marked redundant at this moment. So it's
// safe to pass a list that may be out of date.
pub fn Casebook.remove_redundant(edit self, ids: [Text]) fails InvalidId | RemovalRefusal {
  claim succeeds == every id in ids { (old self).redundant().has(id) }
  claim if succeeds { @is_without(old self, ids) } else { identical(self, old self) }
  claim if succeeds { @holdings.keys() == (old self).ids_without(ids) }

  // Whatever the list, no case's bounds change.
  claim every case: Case {
    if @rubric.accepts(case) { have_same_grades(@bounds(case), (old self).bounds(case)) }
  }

  // An id that isn't in force is refused first. Otherwise a refusal names all that aren't marked.
  claim if fails InvalidId(reason) {
    reason is :not_in_force(id) and ids.has(id) and not @holdings.has(id)
  }

  claim if fails :not_redundant(named) {
    (every id in ids { @holdings.has(id) })
      and follows_order_of(@holdings, named)
      and every id: Text { named.has(id) == (ids.has(id) and not @redundant().has(id)) }
  }

  @check_in_force(ids)
  unmarked = Set.of(ids).difference(Set.of(@redundant()))
  if not unmarked.is_empty() {
    fail :not_redundant(@holdings.keys().filter(id => unmarked.has(id)))
  }

  @remove(ids)
}

// Forgets precedents that were recorded by mistake, even if that changes bounds. Unlike overruling,
// it leaves no record. It frees their ids, except for those of decisions that overruled others.
pub fn Casebook.remove(edit self, ids: [Text]) fails InvalidId {
  claim succeeds == every id in ids { (old @holdings).has(id) }
  claim if succeeds { @is_without(old self, ids) } else { identical(self, old self) }
  claim if succeeds { @holdings.keys() == (old self).ids_without(ids) }

  // Removing precedents that are marked redundant changes no case's bounds.
  claim if succeeds and every id in ids { (old self).redundant().has(id) } {
    every case: Case {
      if @rubric.accepts(case) { have_same_grades(@bounds(case), (old self).bounds(case)) }
    }
  }

  @check_in_force(ids)
  take_out(edit @holdings, Set.of(ids))
  prove every _, holding in @holdings { holding.is_enrolled(@rubric, @vocabulary) }

  // Tags that only the removed cases had are now unused, and those mustn't slow comparisons.
  if has_scattered_tags(@holdings, @vocabulary) { @renew_vocabulary() }

  prove every case: Case {
    if @rubric.accepts(case) and every id in ids { (old self).redundant().has(id) } {
      have_same_grades(@bounds(case), (old self).bounds(case))
    }
  } by {
    removing_redundant_keeps_bounds(old self, self, ids, case)
  }
}

// Starts the vocabulary again, from just the precedents in force.
fn Casebook.renew_vocabulary(edit self) {
  claim have_same_precedents(@holdings, old @holdings)

  @vocabulary = @rubric.empty_vocabulary()
  enroll_all(edit @holdings, @rubric, edit @vocabulary)
}
