// A slow, plain model, written from the spec's words, of a world that's small enough to try every
// case in. It calls nothing of the package's.

pub type Cost = Int where 0 <= it <= 2
pub type Rank = Int where 0 <= it <= 3
pub type Evidence = nothing | letter | photo | audit
pub data Request { cost: Cost, evidence: Evidence, is_late: Bool, is_unsigned: Bool }
pub data Decision { id: Text, request: Request, rank: Rank }

pub fn all_requests() -> List<Request> {
  var requests = List<Request>()
  for cost in 0..=2 {
    for evidence in Evidence.all {
      for is_late in [false, true] {
        for is_unsigned in [false, true] {
          requests.push(Request { cost, evidence, is_late, is_unsigned })
        }
      }
    }
  }

  requests
}

pub fn is_as_strong(a: Request, b: Request) -> Bool {
  a.cost <= b.cost
    and (a.evidence == b.evidence or a.evidence == :audit or b.evidence == :nothing)
    and (b.is_late or not a.is_late)
    and (b.is_unsigned or not a.is_unsigned)
}

// Whether this rank would treat a request worse than one that's no stronger.
pub fn is_too_harsh(request: Request, rank: Int, past: Decision) -> Bool {
  is_as_strong(request, past.request) and rank < past.rank
}

// Whether this rank would treat a request better than one that's at least as strong.
pub fn is_too_kind(request: Request, rank: Int, past: Decision) -> Bool {
  is_as_strong(past.request, request) and rank > past.rank
}

// The lowest rank that isn't too harsh, and the decisions that rule out the one below it.
pub fn lowest(past: [Decision], request: Request) -> (Int, List<Text>) {
  var rank = 0
  while past.any(each => is_too_harsh(request, rank, each)) { rank += 1 }
  (rank, ids(past.filter(each => rank > 0 and is_too_harsh(request, rank - 1, each))))
}

// The highest rank that isn't too kind, and the decisions that rule out the one above it.
pub fn highest(past: [Decision], request: Request) -> (Int, List<Text>) {
  var rank = 3
  while past.any(each => is_too_kind(request, rank, each)) { rank -= 1 }
  (rank, ids(past.filter(each => rank < 3 and is_too_kind(request, rank + 1, each))))
}

pub fn ids(decisions: [Decision]) -> List<Text> { decisions.map(each => copy each.id) }

pub fn contradicted(past: [Decision], request: Request, rank: Int) -> List<Text> {
  ids(past.filter(each => is_too_harsh(request, rank, each) or is_too_kind(request, rank, each)))
}

pub fn all_bounds(past: [Decision]) -> List<(Int, Int)> {
  all_requests().map(request => (lowest(past, request).0, highest(past, request).0))
}

pub fn is_consistent(past: [Decision]) -> Bool {
  past.all(each => contradicted(past, each.request, each.rank).is_empty())
}

// Each pair in which the first decision is too harsh beside the second.
pub fn unfair_pairs(decisions: [Decision]) -> List<(Text, Text)> {
  decisions.flat_map(harsh => {
    decisions
      .filter(each => is_too_harsh(harsh.request, harsh.rank, each))
      .map(each => (copy harsh.id, copy each.id))
  })
}

pub fn is_within_bounds(past: [Decision], decision: Decision) -> Bool {
  lowest(past, decision.request).0 <= decision.rank <= highest(past, decision.request).0
}

pub fn without(past: [Decision], named: [Text]) -> List<Decision> {
  past.filter(each => not named.has(each.id))
}

// Every set of the decisions' ids, each oldest first.
pub fn all_sets(past: [Decision]) -> List<List<Text>> {
  var sets: List<List<Text>> = [[]]
  for each in past { sets += sets.map(set => set + [each.id]) }
  sets
}

// The smallest sets that have no protected id, and whose going leaves no contradiction.
pub fn smallest_sets(past: [Decision], protected: [Text]) -> List<List<Text>> {
  sets = all_sets(past).filter(set => {
    not set.any(id => protected.has(id)) and is_consistent(without(past, set))
  })

  sets.filter(set => sets.all(other => set.size <= other.size))
}

// Whether every case's lowest and highest grades are at least as high under `past` as under
// `other`.
pub fn is_as_lenient(past: [Decision], other: [Decision]) -> Bool {
  all_requests().all(request => {
    lowest(past, request).0 >= lowest(other, request).0
      and highest(past, request).0 >= highest(other, request).0
  })
}

// Whether the named decision contradicts one that stays.
pub fn is_at_fault(past: [Decision], named: [Text], id: Str) -> Bool {
  past.any(each => {
    each.id == id and not contradicted(without(past, named), each.request, each.rank).is_empty()
  })
}

pub fn can_settle(past: [Decision], named: [Text]) -> Bool {
  is_consistent(without(past, named)) and named.all(id => is_at_fault(past, named, id))
}

// The decisions in force, and each that was overruled, with the id of the one that overruled it.
pub data Docket { in_force: List<Decision> = [], overruled: List<(Decision, Text)> = [] }

pub fn Docket.is_taken(self, id: Str) -> Bool {
  ids(@in_force).has(id) or @overruled.any(((loser, winner)) => loser.id == id or winner == id)
}

// Adds a decision, which overrules whatever it contradicts.
pub fn Docket.decide(edit self, decision: Decision) {
  losers = contradicted(@in_force, decision.request, decision.rank)
  for loser in @in_force.filter(each => losers.has(each.id)) {
    @overruled.push((loser, decision.id))
  }

  @in_force.retain(each => not losers.has(each.id))
  @in_force.push(decision)
}

pub fn Docket.settle(edit self, id: Str, named: [Text]) {
  for name in named {
    for loser in @in_force.filter(each => each.id == name) { @overruled.push((loser, id)) }
    @in_force.retain(each => each.id != name)
  }
}

pub fn Docket.can_enter(self, sitting: [Decision]) -> Bool {
  is_consistent(sitting) and sitting.all(decision => {
    not @is_taken(decision.id)
      and ids(sitting).count(id => id == decision.id) == 1
      and is_within_bounds(@in_force, decision)
  })
}
