// Memory shouldn't depend on the order of the history, or on levels and tags that no case uses.

import precedent { Case, Casebook, Factor, Leaning, Precedent, Value }
import sim
import ./helpers { grades }
import ./needs { factors, need }

type Amount = Int where 0 <= it <= 9
type Rank = Int where 0 <= it <= 2

// Some precedents that are just alike.
data Group { amount: Amount, rank: Rank, is_large: Bool }

type Groups = List<Group> where it.size <= 6

fn precedents_of(groups: Groups) -> List<Precedent> {
  var past = List<Precedent>()
  for group in groups {
    for _ in 0..(if group.is_large { 40 } else { 1 }) {
      past.push(Precedent {
        id: "{past.size}",
        case: need(group.amount),
        grade: grades[group.rank],
      })
    }
  }

  past
}

// The bytes that it takes to propose, to find each case's bounds, and to settle.
fn costs_of(past: [Precedent], leaning: Leaning) -> List<Int> {
  var book = Casebook.restore(factors(), grades, past, [])
  ids = book.propose(leaning: leaning).map(entry => copy entry.id)
  var costs = List.filled_by(10, at => sim.bytes_allocated(() => { _ = book.bounds(need(at)) }))
  costs.push(sim.bytes_allocated(() => { _ = book.propose(leaning: leaning) }))
  costs.push(sim.bytes_allocated(() => { _ = book.settle("Audit", ids) }))
  costs
}

test "bounds, proposals and settlements take about the same memory in any order of history" (
  groups: Groups,
  leaning: Leaning,
) {
  costs = costs_of(precedents_of(groups), leaning)
  by_grade = groups.sorted_by(group => group.rank)
  for order in [groups.reversed(), by_grade, by_grade.reversed()] {
    for at, cost in costs_of(precedents_of(order), leaning) {
      expect cost <= 2 * costs[at] and costs[at] <= 2 * cost
    }
  }
}

fn codes(count: Int) -> List<Text> { List.filled_by(count, at => "c{at + 1}") }

fn code(level: Str) -> Case { Case.new().level("code", level) }

fn all_under_any(count: Int) -> Factor {
  Factor.partly_ranked("code", codes(count).map(name => List.filled(1, name) + ["any"]))
}

test "50,000 precedents take about the same memory with 100 codes declared, or 70,000" {
  set_time_limit(120s)
  costs = [100, 70_000].map(count => {
    var book = Casebook.new([all_under_any(count)], grades)
    cost = sim.bytes_allocated(() => {
      for at in 0..50_000 {
        book.record_past("{at}", code(if at % 2 == 0 { "c1" } else { "any" }), "half")
      }
    })

    bounds = book.bounds(code("c2"))
    expect bounds.lowest.grade == "deny" and bounds.lowest.binding.is_empty()
    expect bounds.highest.grade == "half"
    expect bounds.highest.binding == List.filled_by(25_000, at => "{2 * at + 1}")
    cost
  })

  expect costs[1] <= 2 * costs[0]
}

type Kind = ranked | partly_ranked | more_tags | fewer_tags

// Cases only use these, which are ranked in this order.
type Used = a | b | c | d
type Steps = List<(Used, Used)> where it.size <= 6

// Where the unused names are declared, beside one that's used.
type Place = below | above | unrelated

fn factor_of(kind: Kind, steps: Steps, unused: [Text], place: Place, beside: Used) -> Factor {
  used = Used.all.map(each => copy each.name)
  at = Int(beside) + if place == :below { 0 } else { 1 }
  names = used[..at] + unused + used[at..]
  match kind {
    :ranked => Factor.ranked("code", names)
    :more_tags => Factor.more_tags_are_better("code", names)
    :fewer_tags => Factor.fewer_tags_are_better("code", names)
    :partly_ranked => {
      var chains = names.map(name => List.filled(1, name))
      for (low, high) in steps {
        if Int(low) < Int(high) { chains.push([low.name, high.name]) }
      }

      for name in unused {
        if place == :below { chains.push([name, beside.name]) }
        if place == :above { chains.push([beside.name, name]) }
      }

      Factor.partly_ranked("code", chains)
    }
  }
}

// The bytes that it takes to add precedents in each way, and to ask about them. There are enough
// that it hardly counts if their level costs memory once.
fn cost_beyond_setup(factor: Factor, value: Value) -> Int {
  var book = Casebook.new([factor], grades)
  case = Case.new().with_value("code", value)
  sitting = List.filled_by(20, at => Precedent { id: "sitting {at}", case, grade: "half" })
  sim.bytes_allocated(() => {
    for at in 0..20 {
      book.record_past("past {at}", case, "half")
      book.decide("new {at}", case, "half")
    }

    book.enter_sitting(sitting)
    _ = book.bounds(case)
    _ = book.propose()
    _ = book.settle("Audit", [])
  })
}

test "unused levels and tags add almost nothing to what a precedent allocates" (
  kind: Kind,
  steps: Steps,
  place: Place,
  beside: Used,
  used: Used,
) {
  value: Value = match kind {
    :ranked | :partly_ranked => :level(used.name)
    :more_tags | :fewer_tags => :tags([used.name])
  }

  short = cost_beyond_setup(factor_of(kind, steps, [], place, beside), value)
  long = cost_beyond_setup(factor_of(kind, steps, codes(3000), place, beside), value)
  expect long <= short + short / 20
}
