// Why searching the graph of steps gives the order that the chains describe.

part of chains

spec fn is_step_down(chains: [List<Text>], levels: Set<Text>, high: Int, low: Int) -> Bool {
  0 <= high < levels.size
    and 0 <= low < levels.size
    and is_step(chains, levels.key_at(low), levels.key_at(high))
}

// Whether `steps` has each step among a chain's first `count` levels.
spec fn has_steps_of(steps: [(Int, Int)], levels: Set<Text>, chain: [Text], count: Int) -> Bool {
  every at in 1..min(count, chain.size) {
    levels.position(chain[at]) is some(high)
      and levels.position(chain[at - 1]) is some(low)
      and steps.has((high, low))
  }
}

spec fn are_the_steps(steps: [(Int, Int)], chains: [List<Text>], levels: Set<Text>) -> Bool {
  (every step in steps { is_step_down(chains, levels, step.0, step.1) })
    and every high in 0..levels.size {
      every low in 0..levels.size {
        if is_step_down(chains, levels, high, low) { steps.has((high, low)) }
      }
    }
}

spec fn has_the_steps(downward: Graph, chains: [List<Text>], levels: Set<Text>) -> Bool {
  opaque
  downward.node_count == levels.size and every high in 0..levels.size {
    every low: u32 {
      downward.has_edge(high, low) == is_step_down(chains, levels, high, low)
    }
  }
}

// Whether `set` has the positions of just the levels that lead up to `high`.
spec fn marks_levels_under(
  set: Positions,
  chains: [List<Text>],
  levels: Set<Text>,
  high: Text,
) -> Bool {
  opaque
  every n: Int {
    set.has(n) == (0 <= n < levels.size and leads_up(chains, levels.key_at(n), high))
  }
}

spec fn is_closure(order: Map<Text, Positions>, chains: [List<Text>], levels: Set<Text>) -> Bool {
  order.size == levels.size and every i in 0..levels.size {
    order.key_at(i) == levels.key_at(i)
      and marks_levels_under(order.value_at(i), chains, levels, levels.key_at(i))
  }
}

proof fn graph_has_the_steps(
  chains: [List<Text>],
  levels: Set<Text>,
  steps: [(Int, Int)],
  downward: Graph,
) {
  require are_the_steps(steps, chains, levels), downward.node_count == levels.size
  require downward.has_edges_among(steps)
  require every step in steps { downward.has_edge(step.0, u32.wrap(step.1)) }

  claim has_the_steps(downward, chains, levels)
}

proof fn steps_lead_up(chains: [List<Text>], low: Text, high: Text, steps: Steps) {
  require leads_up_within(chains, low, high, steps.count)

  claim leads_up(chains, low, high)
}

proof fn one_more_step(chains: [List<Text>], low: Text, next: Text, high: Text) {
  require is_step(chains, low, next), leads_up(chains, next, high)

  claim leads_up(chains, low, high)

  prove every steps: Steps {
    if leads_up_within(chains, next, high, steps.count) { leads_up(chains, low, high) }
  } by {
    prove leads_up_within(chains, next, high, max(steps.count, 0))
    steps_lead_up(chains, low, high, Steps { count: max(steps.count, 0) + 1 })
  }
}

proof fn more_steps(chains: [List<Text>], low: Text, middle: Text, high: Text, count: Int) {
  require leads_up_within(chains, low, middle, count), leads_up(chains, middle, high)
  decreases count

  claim leads_up(chains, low, high)

  if count > 0 {
    prove every next in all_levels(chains) {
      if is_step(chains, low, next) and leads_up_within(chains, next, middle, count - 1) {
        leads_up(chains, low, high)
      }
    } by {
      more_steps(chains, next, middle, high, count - 1)
      one_more_step(chains, low, next, high)
    }
  }
}

proof fn leading_up_is_transitive(chains: [List<Text>], low: Text, middle: Text, high: Text) {
  about leads_up(chains, low, middle), leads_up(chains, middle, high)

  require leads_up(chains, low, middle), leads_up(chains, middle, high)

  claim leads_up(chains, low, high)

  prove every steps: Steps {
    if leads_up_within(chains, low, middle, steps.count) { leads_up(chains, low, high) }
  } by {
    more_steps(chains, low, middle, high, steps.count)
  }
}

// What `Graph.reachable` claims of the nodes that it found.
spec fn is_search(found: [u32], downward: Graph, start: Int) -> Bool {
  opaque
  (any node in found { node == start }) and every i in 0..found.size {
    found[i] < downward.node_count
      and downward.all_successors_in(found[i], found, found.size)
      and (found[i] == start or downward.has_predecessor_in(found[i], found, i))
  }
}

// Each node was found by a step down from an earlier one.
proof fn found_levels_lead_up(
  chains: [List<Text>],
  levels: Set<Text>,
  downward: Graph,
  start: Size,
  found: [u32],
  i: Int,
) {
  require has_the_steps(downward, chains, levels), start < levels.size
  require is_search(found, downward, start), 0 <= i < found.size
  decreases i

  claim leads_up(chains, levels.key_at(found[i]), levels.key_at(start))

  low = levels.key_at(found[i])
  high = levels.key_at(start)
  prove every j in 0..i {
    if downward.has_edge(found[j], found[i]) { leads_up(chains, low, high) }
  } by {
    found_levels_lead_up(chains, levels, downward, start, found, j)
    one_more_step(chains, low, levels.key_at(found[j]), high)
  }
}

// No step down leaves the nodes that were found.
proof fn lower_levels_are_found(
  chains: [List<Text>],
  levels: Set<Text>,
  downward: Graph,
  start: Size,
  found: [u32],
  low: u32,
  steps: Steps,
) {
  require every level: Text { levels.has(level) == is_listed(chains, level) }
  require has_the_steps(downward, chains, levels), start < levels.size, low < levels.size
  require is_search(found, downward, start)
  require leads_up_within(chains, levels.key_at(low), levels.key_at(start), steps.count)
  decreases steps.count

  claim found.has(low)

  if steps.count > 0 {
    prove every next in all_levels(chains) {
      if is_step(chains, levels.key_at(low), next)
          and leads_up_within(chains, next, levels.key_at(start), steps.count - 1) {
        found.has(low)
      }
    } by {
      // The level above is in a chain, so it has a position.
      prove is_listed(chains, next)
      above = u32(levels.position(next) else 0)
      lower_levels_are_found(chains, levels, downward, start, found, above, Steps {
        count: steps.count - 1,
      })

      prove downward.has_edge(above, low)
    }
  }
}

proof fn search_finds_levels_under(
  chains: [List<Text>],
  levels: Set<Text>,
  downward: Graph,
  start: Size,
) {
  require every level: Text { levels.has(level) == is_listed(chains, level) }
  require has_the_steps(downward, chains, levels), start < levels.size

  claim marks_levels_under(reached_from(downward, start), chains, levels, levels.key_at(start))

  found = downward.reachable([start])
  high = levels.key_at(start)

  // This is all that the proof takes from the library's search.
  prove is_search(found, downward, start)
  prove every i in 0..found.size { leads_up(chains, levels.key_at(found[i]), high) } by {
    found_levels_lead_up(chains, levels, downward, start, found, i)
  }

  prove every low in 0..levels.size {
    if leads_up(chains, levels.key_at(low), high) { found.has(u32(low)) }
  } by {
    prove every steps: Steps {
      if leads_up_within(chains, levels.key_at(low), high, steps.count) { found.has(u32(low)) }
    } by {
      lower_levels_are_found(chains, levels, downward, start, found, u32(low), steps)
    }
  }
}

proof fn circle_shows_in_a_step(
  chains: [List<Text>],
  levels: Set<Text>,
  steps: [(Int, Int)],
  order: Map<Text, Positions>,
) {
  require every level: Text { levels.has(level) == is_listed(chains, level) }
  require are_the_steps(steps, chains, levels), is_closure(order, chains, levels)

  claim is_circular(chains) == any step in steps { order.value_at(step.1).has(step.0) }

  prove every low: Text {
    every high: Text {
      if is_step(chains, low, high) {
        levels.position(high) is some(above)
          and levels.position(low) is some(below)
          and steps.has((above, below))
      }
    }
  }
}

proof fn inclusion_is_the_order(
  chains: [List<Text>],
  levels: Set<Text>,
  order: Map<Text, Positions>,
) {
  require is_closure(order, chains, levels)

  claim is_ordered_by_inclusion(order)
  claim every high, under_high in order {
    every low, under_low in order {
      is_subset(under_low, under_high) == leads_up(chains, low, high)
    }
  }

  // Each level is in its own set, and so in any set that includes that one.
  prove every i in 0..levels.size { order.value_at(i).has(i) }
}
