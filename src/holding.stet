// A past decision, and the rule that it stands for.

import json { Json }
import ./case { Case }
import ./errors { InvalidCase }
import ./rubric { Rubric }
import ./strength { Strength }
import ./tag_set { Census }
import ./vocabulary { Vocabulary }

// A case that has been decided, and the grade that it got.
pub data Precedent is Json { id: Text, case: Case, grade: Text }

// What a precedent holds: a case of at least this strength gets at least this rank, and a case of
// at most this strength gets at most this rank. The precedent is boxed because most calls go
// through every holding, and that's faster if they're small.
pub data Holding { strength: Strength, rank: Size, precedent: Box<Precedent> }

// The precedents in force, by id, oldest first.
pub type Holdings = Map<Text, Holding>

// A precedent that no longer binds, and the id of the decision or the settlement that overruled it.
pub data Overruled is Json { precedent: Precedent, overruled_by: Text }

// Checks a precedent against the rubric, and works out what it holds.
pub fn Holding.of(take precedent: Precedent, rubric: Rubric, vocabulary: Vocabulary) -> Holding
    fails InvalidCase {
  proved require rubric.has_vocabulary(vocabulary)
  claim succeeds == (rubric.accepts(old precedent.case) and rubric.grades.has(old precedent.grade))
  claim if succeeds {
    identical(result.precedent, old precedent) and result.is_made_with(rubric, vocabulary)
  }

  Holding {
    strength: rubric.strength_of(precedent.case, vocabulary),
    rank: rubric.rank_of(precedent.grade),
    precedent: Box.of(precedent),
  }
}

// Adds the holding's values to the vocabulary that it was made with.
pub fn Holding.enroll(edit self, rubric: Rubric, edit vocabulary: Vocabulary) {
  proved require rubric.has_vocabulary(vocabulary), @is_made_with(rubric, vocabulary)
  claim rubric.has_vocabulary(vocabulary) and rubric.keeps_strengths(vocabulary, old vocabulary)
  claim identical(@precedent, old @precedent) and @is_enrolled(rubric, vocabulary)

  rubric.enroll(@precedent.case, edit @strength, edit vocabulary)
}

// Whether giving this rank to a case of this strength would go against the holding.
pub fn Holding.forbids(self, strength: Strength, rank: Size) -> Bool {
  (rank < @rank and strength.is_at_least(@strength))
    or (rank > @rank and @strength.is_at_least(strength))
}

// Removes the precedents that have these ids, and keeps the order of the others.
pub fn take_out(edit holdings: Holdings, ids: Set<Text>) {
  claim holdings.keys() == (old holdings).keys().filter(id => not ids.has(id))
  claim every id: Text {
    if ids.has(id) {
      not holdings.has(id)
    } else {
      identical(holdings.get(id), (old holdings).get(id))
    }
  }

  holdings.retain((id, _) => not ids.has(id))
}

// Whether so many numbers belong to tags that no precedent has any more that they slow comparisons.
pub fn has_scattered_tags(holdings: Holdings, vocabulary: Vocabulary) -> Bool {
  proved require every _, holding in holdings { holding.strength.merits.size == vocabulary.size }

  for at, terms in vocabulary {
    var census = Census.new(terms.tags.size)
    for _, holding in holdings {
      if not census.can_be_scattered() { break }
      if holding.strength.merits[at] is :advantages(tags) | :drawbacks(tags) { census.add(tags) }
    }

    if census.is_scattered() { return true }
  }

  false
}

// Enrolls holdings that were made with another vocabulary, so it works out their strengths again.
pub fn enroll_all(edit holdings: Holdings, rubric: Rubric, edit vocabulary: Vocabulary) {
  proved require rubric.has_vocabulary(vocabulary),
    every _, holding in holdings { holding.fits(rubric) }
  claim rubric.has_vocabulary(vocabulary) and rubric.keeps_strengths(vocabulary, old vocabulary)
  claim have_same_precedents(holdings, old holdings) and holdings.keys() == (old holdings).keys()
  claim every _, holding in holdings { holding.is_enrolled(rubric, vocabulary) }

  for _, edit holding in holdings {
    holding.strength = rubric.strength_of(holding.precedent.case, vocabulary) catch _ { never }
    holding.enroll(rubric, edit vocabulary)
  }
}

// Adds precedents with new ids as the newest, in their order.
pub fn append(edit holdings: Holdings, newer: Holdings) {
  proved require every id, _ in newer { not holdings.has(id) }
  claim is_appended(holdings, old holdings, newer)

  for at in 0..newer.size {
    invariant every id: Text {
      if newer.position(id) is some(i) and i < at {
        identical(holdings.get(id), newer.get(id))
      } else {
        identical(holdings.get(id), (old holdings).get(id))
      }
    }

    holdings[newer.key_at(at)] = newer.value_at(at)
  }
}

// Whether these are the older holdings, and then the newer.
pub spec fn is_appended(holdings: Holdings, older: Holdings, newer: Holdings) -> Bool {
  identical(holdings.values(), older.values() + newer.values()) and every id: Text {
    identical(holdings.get(id), if newer.has(id) { newer.get(id) } else { older.get(id) })
  }
}

pub spec fn Holding.fits(self, rubric: Rubric) -> Bool {
  rubric.accepts(@precedent.case) and rubric.grades.position(@precedent.grade) == @rank
}

pub spec fn Holding.is_made_with(self, rubric: Rubric, vocabulary: Vocabulary) -> Bool {
  @fits(rubric)
    and @strength.merits.size == vocabulary.size
    and rubric.has_strength(@precedent.case, @strength, vocabulary)
}

// Whether the vocabulary has numbered its tags, so that it can be compared with any case.
pub spec fn Holding.is_enrolled(self, rubric: Rubric, vocabulary: Vocabulary) -> Bool {
  @is_made_with(rubric, vocabulary) and rubric.is_known(@precedent.case, vocabulary)
}

// Whether both have the same precedent under this id, or neither has any. Its tags may be numbered
// differently.
pub spec fn agree_on(holdings: Holdings, others: Holdings, id: Str) -> Bool {
  holding = holdings.get(id) else return not others.has(id)
  others.get(id) is some(other)
    and identical(holding.precedent, other.precedent)
    and holding.rank == other.rank
}

// Whether these have the same precedents, in any order.
pub spec fn have_same_precedents(holdings: Holdings, others: Holdings) -> Bool {
  every id: Text { agree_on(holdings, others, id) }
}

// Whether these have the same precedents in the same order, and any two compare alike in both.
pub spec fn compare_alike(holdings: Holdings, others: Holdings) -> Bool {
  have_same_precedents(holdings, others)
    and holdings.keys() == others.keys()
    and every a, high in holdings {
      every b, low in holdings {
        others.get(a) is some(other_high)
          and others.get(b) is some(other_low)
          and high.strength.dominates(low.strength)
            == other_high.strength.dominates(other_low.strength)
      }
    }
}
