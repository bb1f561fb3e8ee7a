// Finds a largest antichain of a partial order: the most nodes of which none is above another.
//
// An antichain has at most one node of any chain. By Dilworth's theorem, a largest one has a node
// of each chain, if there are as few chains as there can be.

import ./chain_cover { Order, fewest_chains }

// Picks the highest of the largest antichains. Returns each node's leader, which is the node of its
// chain that was picked. So the antichain is the nodes that lead themselves.
pub fn leaders_of(order: Order) -> List<Size> {
  cover = fewest_chains(order)

  // Each chain's leader starts at its top, and only moves down when it has to.
  var depths = List<Size>.filled(cover.chains.size, 0)
  var unchecked = cover.chains.map(nodes => nodes[0])
  while unchecked.pop() is some(low) {
    // A largest antichain has `low` or a node below it, so it has none above it.
    for high in order[low] {
      place = cover.places[high]
      if place.depth < depths[place.chain] { continue }
      nodes = cover.chains[place.chain]
      if place.depth + 1 == nodes.size { panic("there are as few chains as there can be") }
      depths[place.chain] = place.depth + 1
      unchecked.push(nodes[place.depth + 1])
    }
  }

  cover.places.map(place => cover.chains[place.chain][depths[place.chain]])
}
