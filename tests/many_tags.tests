// A casebook numbers its tags as they come into use. Checks that no history makes that show.

import precedent { Case, Casebook, Contradiction, Factor, Precedent }
import ./helpers { grades }

// Bit k says whether a case has all the tags of bundle k.
type Bundles = Int where 0 <= it < 16
type Rank = Int where 0 <= it <= 2

type Step =
  | record(Bundles, Rank)
  | decide(Bundles, Rank)
  | sit(Bundles, Rank, Bundles, Rank)
  | remove_oldest
  | restart

type Steps = List<Step> where it.size <= 10

data Past { id: Text, bundles: Bundles, rank: Rank }

// The first three bundles are scattered thinly among the last.
fn tags_of(bundles: Bundles) -> List<Text> {
  var tags = List<Text>()
  for at in 0..200 {
    if (bundles >> min(at % 64, 3)) & 1 == 1 { tags.push("t{at}") }
  }

  tags
}

fn case_of(bundles: Bundles) -> Case { Case.new().tags("papers", tags_of(bundles)) }

fn precedent_of(past: Past) -> Precedent {
  Precedent { id: past.id, case: case_of(past.bundles), grade: grades[past.rank] }
}

fn is_as_strong(a: Bundles, b: Bundles, is_more_better: Bool) -> Bool {
  a & b == if is_more_better { b } else { a }
}

fn unfair_pairs(history: [Past], is_more_better: Bool) -> List<Contradiction> {
  history.flat_map(a => {
    history
      .filter(b => a.rank < b.rank and is_as_strong(a.bundles, b.bundles, is_more_better))
      .map(b => Contradiction { stronger: a.id, weaker: b.id })
  })
}

fn expect_plain_answers(steps: [Step], is_more_better: Bool) {
  papers = if is_more_better {
    Factor.more_tags_are_better("papers", tags_of(15))
  } else {
    Factor.fewer_tags_are_better("papers", tags_of(15))
  }

  var book = Casebook.new([papers], grades), history = List<Past>()
  for at, step in steps {
    id = "{at}"
    match step {
      :record(bundles, rank) => {
        book.record_past(id, case_of(bundles), grades[rank])
        history.push(Past { id, bundles, rank })
      }
      :decide(bundles, rank) => {
        losers = book.contradicted_by(case_of(bundles), grades[rank])
        book.decide(id, case_of(bundles), grades[rank], losers)
        history = history.filter(each => not losers.has(each.id)) + [Past { id, bundles, rank }]
      }
      :sit(bundles, rank, other, other_rank) => {
        sitting = [
          Past { id, bundles, rank },
          Past { id: "{id}b", bundles: other, rank: other_rank },
        ]
        is_unfair = unfair_pairs(history + sitting, is_more_better)
          .any(pair => sitting.any(each => each.id == pair.stronger or each.id == pair.weaker))
        if is_unfair {
          expect book.enter_sitting(sitting.map(precedent_of)) fails
        } else {
          book.enter_sitting(sitting.map(precedent_of))
          history.extend(sitting)
        }
      }
      :remove_oldest => if not history.is_empty() { book.remove([history.remove(0).id]) }
      :restart => book = Casebook.restore([papers], grades, book.precedents(), book.overruled())
    }

    expect book.contradictions() == unfair_pairs(history, is_more_better)
    for bundles in 0..16 {
      case = case_of(bundles)
      for past in history {
        standing = book.compare(case, past.id).standing
        expect (standing is :equal | :stronger)
          == is_as_strong(bundles, past.bundles, is_more_better)
        expect (standing is :equal | :weaker) == is_as_strong(past.bundles, bundles, is_more_better)
      }
    }
  }
}

test "tags are compared by inclusion, whenever they came into use" (
  steps: Steps,
  is_more_better: Bool,
) {
  expect_plain_answers(steps, is_more_better)
}

test "tags are compared by inclusion after most have gone out of use, and come back" {
  steps: List<Step> = [:record(15, 1), :record(1, 2), :record(3, 0), :remove_oldest, :record(12, 1)]
  expect_plain_answers(steps, each(true, false))
}
