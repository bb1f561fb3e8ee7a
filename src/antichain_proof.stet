// Why the search finds the highest of the largest antichains. Nothing here is built into a program.

part of antichain

// Whether a chain's leader has moved down past this node.
spec fn is_skipped(node: Int, depths: [Size], cover: Cover) -> Bool {
  cover.places.get(node) is some(place)
    and depths.get(place.chain) is some(depth)
    and place.depth < depth
}

// Whether it has moved down at least as far as this node.
spec fn has_led(node: Int, depths: [Size], cover: Cover) -> Bool {
  cover.places.get(node) is some(place)
    and depths.get(place.chain) is some(depth)
    and place.depth <= depth
}

// If this node is a leader, then all that are above it have been skipped.
spec fn is_checked(low: Int, depths: [Size], order: Order, cover: Cover) -> Bool {
  if 0 <= low < order.size and has_led(low, depths, cover) and not is_skipped(low, depths, cover) {
    every high in order[low] { is_skipped(high, depths, cover) }
  }
}

spec fn meets_every_chain(picked: [Bool], order: Order, cover: Cover) -> Bool {
  opaque
  is_antichain(picked, order) and cover.places.size == order.size and every place in cover.places {
    any node in 0..order.size { picked[node] and cover.places[node].chain == place.chain }
  }
}

// Whether no antichain that meets every chain has this node.
spec fn is_useless(node: Int, order: Order, cover: Cover) -> Bool {
  opaque
  every picked: List<Bool> {
    if meets_every_chain(picked, order, cover) and 0 <= node < picked.size { not picked[node] }
  }
}

// Whether each chain has a leader, and only useless nodes above it.
spec fn only_skips_useless(depths: [Size], order: Order, cover: Cover) -> Bool {
  depths.size == cover.chains.size
    and (every chain, depth in depths { depth < cover.chains[chain].size })
    and every node in 0..order.size {
      if is_skipped(node, depths, cover) { is_useless(node, order, cover) }
    }
}

proof fn higher_nodes_are_useless(order: Order, cover: Cover, depths: [Size], high: Int, low: Int) {
  require is_order(order), cover.is_cover_of(order), only_skips_useless(depths, order, cover)
  require 0 <= high < order.size, is_above(order, high, low), has_led(low, depths, cover)

  claim every node, place in cover.places {
    if place.chain == cover.places[high].chain and place.depth <= cover.places[high].depth {
      is_useless(node, order, cover)
    }
  } by {
    if node != high { chains_descend(order, cover, node, high) }
    prove every picked: List<Bool> {
      if meets_every_chain(picked, order, cover) { not picked[node] }
    } by {
      is_not_picked(order, cover, depths, node, low, picked)
    }
  }
}

proof fn is_not_picked(
  order: Order,
  cover: Cover,
  depths: [Size],
  high: Int,
  low: Int,
  picked: List<Bool>,
) {
  require is_order(order), cover.is_cover_of(order), only_skips_useless(depths, order, cover)
  require 0 <= high < order.size, is_above(order, high, low), has_led(low, depths, cover)
  require meets_every_chain(picked, order, cover)

  claim picked.size == order.size and not picked[high]

  prove every node in 0..order.size {
    if picked[node] and cover.places[node].chain == cover.places[low].chain {
      is_above(order, high, node)
    }
  } by {
    if node != low { chains_descend(order, cover, low, node) }
  }
}

// Whether each node's leader is the one at its chain's depth.
spec fn are_at_depths(leaders: [Size], depths: [Size], cover: Cover) -> Bool {
  leaders.size == cover.places.size and every node, leader in leaders {
    leader < leaders.size
      and cover.places[leader].chain == cover.places[node].chain
      and depths.get(cover.places[node].chain) == cover.places[leader].depth
  }
}

proof fn depths_give_leaders(order: Order, cover: Cover, depths: [Size], leaders: [Size]) {
  require is_order(order), cover.is_cover_of(order), are_at_depths(leaders, depths, cover)
  require every low in 0..order.size { is_checked(low, depths, order, cover) }

  claim are_leaders(leaders, order)

  prove every high, upper in cover.places {
    every low, lower in cover.places {
      if upper.chain == lower.chain and upper.depth < lower.depth { is_above(order, high, low) }
    }
  } by {
    chains_descend(order, cover, high, low)
  }
}
