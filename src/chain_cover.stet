// Splits a partial order into as few chains as it can. A chain is a list of nodes, each above the
// next.

import graph { Network }

// A strict partial order on some nodes, which are numbered from 0. Each node's list has all of the
// nodes that are above it, and not just the nearest.
pub type Order = List<List<Size>>

// Which chain a node is in, and how far it is from the top.
pub data Place { chain: Size, depth: Size }

// Chains that hold each node once, and each node's place in them.
pub data Cover { chains: List<List<Size>>, places: List<Place> }

pub fn fewest_chains(order: Order) -> Cover {
  chains = matched_chains(order)
  var places = List.filled(order.size, Place { chain: 0, depth: 0 })
  for chain, nodes in chains {
    for depth, node in nodes { places[node] = Place { chain, depth } }
  }

  cover = Cover { chains, places }

  // `graph` doesn't prove its flows, so the proofs start from this check.
  if not cover.fits(order) { panic("the matching forms chains") }
  cover
}

// Matches as many nodes as it can with one above, using no upper node twice. Each match joins two
// chains into one, so the most matches leave the fewest chains.
fn matched_chains(order: Order) -> List<List<Size>> {
  // The network has each node twice: as a lower end, and `size` further on as an upper end.
  size = order.size
  (source, sink) = (2 * size, 2 * size + 1)
  var edges = List<(Int, Int)>()
  for low, highs in order {
    for high in highs { edges.push((low, size + high)) }
  }

  for node in 0..size { edges.extend([(source, node), (size + node, sink)]) }
  network = Network.from_edges(sink + 1, edges) else panic("there are over 2^30 nodes or pairs")
  flow = network.max_flow(source, sink, List.filled(edges.size, u32(1)))

  var next_below = List<Size?>.filled(size, none), is_top = List.filled(size, true)
  for at, (from, to) in edges {
    if flow.edge_flows[at] > 0 and 0 <= from < size and size <= to < source {
      next_below[to - size] = from
      is_top[from] = false
    }
  }

  var chains = List<List<Size>>()
  for top in 0..size {
    if not is_top[top] { continue }
    var chain: List<Size> = [top], bottom: Size = top
    while next_below[bottom] is some(node) {
      chain.push(node)
      bottom = node
    }

    chains.push(chain)
  }

  chains
}

// Whether these are chains of the order, and hold each node at its place and nowhere else.
fn Cover.fits(self, order: Order) -> Bool {
  if @places.size != order.size { return false }
  for node, place in @places {
    if not (@chains.get(place.chain) is some(nodes) and nodes.get(place.depth) == node) {
      return false
    }
  }

  for chain, nodes in @chains {
    if nodes.is_empty() { return false }
    for depth, node in nodes {
      if @places.get(node) != Place { chain, depth } { return false }
      if depth > 0 and not order[node].has(nodes[depth - 1]) { return false }
    }
  }

  true
}
