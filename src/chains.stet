// Works out the partial order that some chains of levels describe. Each chain goes from worst to
// best, and chains join wherever they share a level.

part chains_proof

import graph { Graph }
import ./errors { InvalidSetup }
import ./positions { Positions, is_subset }

// Returns, for each level, the positions in the map of the levels that it's at least as good as.
pub fn order_levels(factor: Str, chains: [List<Text>]) -> Map<Text, Positions> fails InvalidSetup {
  claim succeeds == is_ranking(chains)
  claim if succeeds {
    every level: Text { result.has(level) == is_listed(chains, level) }
  }

  claim if succeeds {
    every high, under_high in result {
      every low, under_low in result {
        is_subset(under_low, under_high) == leads_up(chains, low, high)
      }
    }
  }

  claim if succeeds { is_ordered_by_inclusion(result) }

  levels = levels_in(chains)
  if levels.is_empty() { fail :no_levels(factor) }
  steps = steps_down(chains, levels)
  downward = Graph.from_edges(levels.size, steps) else panic("there are over 2^30 levels or steps")
  proof graph_has_the_steps(chains, levels, steps, downward)

  var at_or_below = Map<Text, Positions>()
  for at in 0..levels.size {
    invariant at_or_below.size == at
    invariant every i in 0..at {
      at_or_below.key_at(i) == levels.key_at(i)
        and marks_levels_under(at_or_below.value_at(i), chains, levels, levels.key_at(i))
    }

    proof search_finds_levels_under(chains, levels, downward, at)
    at_or_below[levels.key_at(at)] = reached_from(downward, at)
  }

  proof circle_shows_in_a_step(chains, levels, steps, at_or_below)
  for (high, low) in steps {
    prove is_step_down(chains, levels, high, low)
    if at_or_below.value_at(low).has(high) {
      fail :circular_ranking(factor, find_circle(downward, levels))
    }
  }

  proof inclusion_is_the_order(chains, levels, at_or_below)
  prove is_listed(chains, levels.key_at(0))
  at_or_below
}

fn levels_in(chains: [List<Text>]) -> Set<Text> {
  claim every level: Text { result.has(level) == is_listed(chains, level) }

  var levels = Set<Text>()
  for chain in chains { levels.extend(chain) }
  levels
}

// Returns each step in the chains once, as the positions of its higher level and its lower one.
fn steps_down(chains: [List<Text>], levels: Set<Text>) -> List<(Int, Int)> {
  proved require every level: Text { levels.has(level) == is_listed(chains, level) }
  claim are_the_steps(result, chains, levels)

  var steps = List<(Int, Int)>()
  for done, chain in chains {
    positions = chain.map(level => levels.position(level) else panic("each level is listed"))
    for at in 1..positions.size {
      invariant every step in steps { is_step_down(chains, levels, step.0, step.1) }
      invariant every i in 0..done { has_steps_of(steps, levels, chains[i], chains[i].size) }

      // This chain's steps are in too, as far as it has been read.
      invariant has_steps_of(steps, levels, chain, at)

      steps.push((positions[at], positions[at - 1]))
    }
  }

  // Otherwise each search would follow a shared step once for every chain that has it.
  Set.of(steps).keys()
}

fn reached_from(downward: Graph, start: Size) -> Positions {
  require start < downward.node_count

  Positions.of(downward.reachable([start]).map(node => Size(node)))
}

// The sort doesn't claim that it fails only on a cycle, so it's used just to name one that's known.
fn find_circle(downward: Graph, levels: Set<Text>) -> List<Text> {
  _ = downward.reverse_toposort() catch cycle {
    names = levels.keys()
    return cycle.nodes.map(node => copy (names.get(node) else panic("each node is a level")))
  }

  panic("the levels go in a circle")
}

// Whether a level's set has another level just if it includes that one's set. Then one lookup is
// enough to compare them.
pub spec fn is_ordered_by_inclusion(order: Map<Text, Positions>) -> Bool {
  opaque
  every high in 0..order.size {
    every low in 0..order.size {
      order.value_at(high).has(low) == is_subset(order.value_at(low), order.value_at(high))
    }
  }
}

pub spec fn is_listed(chains: [List<Text>], level: Text) -> Bool {
  any chain in chains { chain.has(level) }
}

spec fn all_levels(chains: [List<Text>]) -> [Text] {
  claim every chain in chains {
    every level in chain { result.has(level) }
  }

  chains.flat_map(chain => chain)
}

// Whether some chain has `high` just after `low`.
pub spec fn is_step(chains: [List<Text>], low: Text, high: Text) -> Bool {
  opaque
  any chain in chains {
    any at in 1..chain.size { chain[at - 1] == low and chain[at] == high }
  }
}

// Unlike an Int, this has no limit.
spec data Steps { count: Int }

// Whether any number of steps, or none, lead from `low` up to `high`.
pub spec fn leads_up(chains: [List<Text>], low: Text, high: Text) -> Bool {
  opaque
  any steps: Steps { leads_up_within(chains, low, high, steps.count) }
}

spec fn leads_up_within(chains: [List<Text>], low: Text, high: Text, steps: Int) -> Bool {
  decreases steps

  low == high
    or (steps > 0 and any next in all_levels(chains) {
      is_step(chains, low, next) and leads_up_within(chains, next, high, steps - 1)
    })
}

// Whether the chains have a level, and never lead back up to the start of a step.
pub spec fn is_ranking(chains: [List<Text>]) -> Bool {
  (any level: Text { is_listed(chains, level) }) and not is_circular(chains)
}

spec fn is_circular(chains: [List<Text>]) -> Bool {
  opaque
  any low: Text {
    any high: Text { is_step(chains, low, high) and leads_up(chains, high, low) }
  }
}
