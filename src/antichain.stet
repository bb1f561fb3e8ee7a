// Finds a largest antichain of a partial order: the most nodes of which none is above another.
//
// An antichain has at most one node of any chain. By Dilworth's theorem, a largest one has a node
// of each chain, if there are as few chains as there can be.

part antichain_proof

import ./chain_cover { Cover, Order, chains_descend, fewest_chains, is_above, is_order }

// Picks the highest of the largest antichains. Returns each node's leader, which is the node of its
// chain that was picked. So the antichain is the nodes that lead themselves.
pub fn leaders_of(order: Order) -> List<Size> {
  proved require is_order(order)
  claim are_leaders(result, order)
  claim every picked: List<Bool> { is_no_higher(picked, result, order) }

  cover = fewest_chains(order)
  depths = lowered_leaders(order, cover)
  leaders = cover.places.map(place => cover.chains[place.chain][depths[place.chain]])
  proof depths_give_leaders(order, cover, depths, leaders)

  leaders
}

// Returns the depth of each chain's leader. It starts at the top, and only moves down when it has
// to.
fn lowered_leaders(order: Order, cover: Cover) -> List<Size> {
  proved require is_order(order), cover.is_cover_of(order)
  claim only_skips_useless(result, order, cover)
  claim every low in 0..order.size { is_checked(low, result, order, cover) }

  var depths = List<Size>.filled(cover.chains.size, 0)
  var unchecked = cover.chains.map(nodes => nodes[0])

  while unchecked.pop() is some(low) {
    // No largest antichain has a node that a leader has moved past.
    invariant only_skips_useless(depths, order, cover)
    invariant every node in unchecked { node < order.size and has_led(node, depths, cover) }

    // So once none is left to check, no leader is above another.
    invariant every node in 0..order.size {
      unchecked.has(node) or is_checked(node, depths, order, cover)
    }

    // A largest antichain has `low` or a node below it, so it has none above it.
    for at, high in order[low] {
      invariant only_skips_useless(depths, order, cover) and has_led(low, depths, cover)
      invariant every node in unchecked { node < order.size and has_led(node, depths, cover) }
      invariant every node in 0..order.size {
        node == low or unchecked.has(node) or is_checked(node, depths, order, cover)
      }

      invariant every i in 0..at { is_skipped(order[low][i], depths, cover) }

      place = cover.places[high]
      if place.depth < depths[place.chain] { continue }
      nodes = cover.chains[place.chain]
      if place.depth + 1 == nodes.size { panic("there are as few chains as there can be") }
      proof higher_nodes_are_useless(order, cover, depths, high, low)
      depths[place.chain] = place.depth + 1
      unchecked.push(nodes[place.depth + 1])
    }
  }

  depths
}

// Whether the leaders are an antichain, and the nodes that share a leader are a chain with it.
pub spec fn are_leaders(leaders: [Size], order: Order) -> Bool {
  leaders.size == order.size
    and (every leader in leaders { leader < order.size and leaders[leader] == leader })
    and every a in 0..order.size {
      every b in 0..order.size {
        (if leaders[a] == a and leaders[b] == b { not is_above(order, a, b) })
          and if a != b and leaders[a] == leaders[b] {
            is_above(order, a, b) or is_above(order, b, a)
          }
      }
    }
}

pub spec fn is_antichain(picked: [Bool], order: Order) -> Bool {
  picked.size == order.size and every high in 0..order.size {
    every low in 0..order.size {
      if picked[high] and picked[low] { not is_above(order, high, low) }
    }
  }
}

// If this is an antichain with a node of each leader's chain, then none of it is above its leader.
pub spec fn is_no_higher(picked: [Bool], leaders: [Size], order: Order) -> Bool {
  opaque
  if is_antichain(picked, order) and leaders.size == order.size and follows_each(picked, leaders) {
    every node, leader in leaders {
      if picked[node] { node == leader or is_above(order, leader, node) }
    }
  }
}

pub spec fn follows_each(picked: [Bool], leaders: [Size]) -> Bool {
  opaque
  picked.size == leaders.size and every leader in leaders {
    any node in 0..leaders.size { picked[node] and leaders[node] == leader }
  }
}
