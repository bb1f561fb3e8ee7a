// Memory shouldn't depend on the order of the history, or on levels and tags that no case uses.

import precedent { Case, Casebook, Factor, Leaning, Precedent }
import sim
import ./needs { factors, grades, need }

type Amount = Int where 0 <= it <= 9
type Rank = Int where 0 <= it <= 2

// Some precedents that are just alike.
data Group { amount: Amount, rank: Rank, is_large: Bool }

type Groups = List<Group> where it.size <= 6

fn precedents_of(groups: Groups) -> List<Precedent> {
  var past = List<Precedent>()
  for group in groups {
    for _ in 0..(if group.is_large { 40 } else { 1 }) {
      past.push(Precedent {
        id: "{past.size}",
        case: need(group.amount),
        grade: grades[group.rank],
      })
    }
  }

  past
}

// The bytes that it takes to propose, to find each case's bounds, and to settle.
fn costs_of(past: [Precedent], leaning: Leaning) -> List<Int> {
  var book = Casebook.restore(factors(), grades, past, [])
  ids = book.propose(leaning: leaning).map(entry => copy entry.id)
  var costs = List.filled_by(10, at => sim.bytes_allocated(() => { _ = book.bounds(need(at)) }))
  costs.push(sim.bytes_allocated(() => { _ = book.propose(leaning: leaning) }))
  costs.push(sim.bytes_allocated(() => { _ = book.settle("Audit", ids) }))
  costs
}

test "bounds, proposals and settlements take about the same memory in any order of history" (
  groups: Groups,
  leaning: Leaning,
) {
  costs = costs_of(precedents_of(groups), leaning)
  by_grade = groups.sorted_by(group => group.rank)
  for order in [groups.reversed(), by_grade, by_grade.reversed()] {
    for at, cost in costs_of(precedents_of(order), leaning) {
      expect cost <= 2 * costs[at] and costs[at] <= 2 * cost
    }
  }
}

fn codes(count: Int) -> List<Text> { List.filled_by(count, at => "c{at + 1}") }

fn code(level: Str) -> Case { Case.new().level("code", level) }

fn all_under_any(count: Int) -> Factor {
  Factor.partly_ranked("code", codes(count).map(name => List.filled(1, name) + ["any"]))
}

test "50,000 precedents take about the same memory with 100 codes declared, or 70,000" {
  set_time_limit(120s)
  costs = [100, 70_000].map(count => {
    var book = Casebook.new([all_under_any(count)], grades)
    cost = sim.bytes_allocated(() => {
      for at in 0..50_000 {
        book.record_past("{at}", code(if at % 2 == 0 { "c1" } else { "any" }), "half")
      }
    })

    bounds = book.bounds(code("c2"))
    expect bounds.lowest.grade == "deny" and bounds.lowest.binding.is_empty()
    expect bounds.highest.grade == "half"
    expect bounds.highest.binding == List.filled_by(25_000, at => "{2 * at + 1}")
    cost
  })

  expect costs[1] <= 2 * costs[0]
}
