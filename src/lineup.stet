// Picks out some of the precedents, in an order, without copying them. A lineup is a list of their
// positions.

import ./holding { Holdings }

// The same precedents, in three orders.
pub data Lineups { oldest_first: List<Size>, best_first: List<Size>, worst_first: List<Size> }

// Lines up all of the precedents, oldest first.
pub fn line_up_all(holdings: Holdings) -> List<Size> {
  claim leaves_out(result, [], holdings)

  List.filled_by(holdings.size, at => Size(at))
}

// Lines up the precedents that aren't going.
pub fn line_up(holdings: Holdings, going: Set<Text>) -> Lineups {
  claim result.leave_out(going.keys(), holdings)

  var oldest_first = List<Size>()
  for at in 0..holdings.size {
    if not going.has(holdings.key_at(at)) { oldest_first.push(at) }
  }

  var best_first = copy oldest_first, worst_first = copy oldest_first
  best_first.sort_by_int(at => -holdings.value_at(at).rank)
  worst_first.sort_by_int(at => holdings.value_at(at).rank)
  Lineups { oldest_first, best_first, worst_first }
}

// Whether these are positions of precedents, and those of any one grade are oldest first.
pub spec fn is_lineup(lineup: [Size], holdings: Holdings) -> Bool {
  (every at in lineup { at < holdings.size }) and every later in 0..lineup.size {
    every earlier in 0..later {
      lineup[earlier] < lineup[later]
        or holdings.value_at(lineup[earlier]).rank != holdings.value_at(lineup[later]).rank
    }
  }
}

pub spec fn is_lined_up(id: Str, lineup: [Size], holdings: Holdings) -> Bool {
  holdings.position(id) is some(at) and lineup.has(at)
}

// Whether this is a lineup of just the precedents that aren't going.
pub spec fn leaves_out(lineup: [Size], going: [Text], holdings: Holdings) -> Bool {
  is_lineup(lineup, holdings)
    and every at in 0..holdings.size { lineup.has(at) == not going.has(holdings.key_at(at)) }
}

pub spec fn Lineups.leave_out(self, going: [Text], holdings: Holdings) -> Bool {
  is_ascending(@oldest_first)
    and leaves_out(@oldest_first, going, holdings)
    and leaves_out(@best_first, going, holdings)
    and leaves_out(@worst_first, going, holdings)
}

pub spec fn is_ascending(positions: [Size]) -> Bool {
  every later in 0..positions.size {
    every earlier in 0..later { positions[earlier] < positions[later] }
  }
}
