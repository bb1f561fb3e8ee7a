// Splits a partial order into as few chains as it can. A chain is a list of nodes, each above the
// next.

import graph { Network }

// A strict partial order on some nodes, which are numbered from 0. Each node's list has all of the
// nodes that are above it, and not just the nearest.
pub type Order = List<List<Size>>

// Which chain a node is in, and how far it is from the top.
pub data Place { chain: Size, depth: Size }

// Chains that hold each node once, and each node's place in them.
pub data Cover { chains: List<List<Size>>, places: List<Place> }

pub fn fewest_chains(order: Order) -> Cover {
  claim result.is_cover_of(order)

  chains = matched_chains(order)
  var places = List.filled(order.size, Place { chain: 0, depth: 0 })
  for chain, nodes in chains {
    for depth, node in nodes { places[node] = Place { chain, depth } }
  }

  cover = Cover { chains, places }

  // `graph` doesn't prove its flows, so the proofs start from this check.
  if not cover.fits(order) { panic("the matching forms chains") }
  cover
}

// Matches as many nodes as it can with one above, using no upper node twice. Each match joins two
// chains into one, so the most matches leave the fewest chains.
fn matched_chains(order: Order) -> List<List<Size>> {
  claim every chain in result {
    every node in chain { node < order.size }
  }

  // The network has each node twice: as a lower end, and `size` further on as an upper end.
  size = order.size
  (source, sink) = (2 * size, 2 * size + 1)
  var edges = List<(Int, Int)>()
  for low, highs in order {
    for high in highs { edges.push((low, size + high)) }
  }

  for node in 0..size { edges.extend([(source, node), (size + node, sink)]) }
  network = Network.from_edges(sink + 1, edges) else panic("there are over 2^30 nodes or pairs")
  flow = network.max_flow(source, sink, List.filled(edges.size, u32(1)))

  var next_below = List<Size?>.filled(size, none), is_top = List.filled(size, true)
  for at, (from, to) in edges {
    invariant every next in next_below {
      if next is some(node) { node < size }
    }

    if flow.edge_flows[at] > 0 and 0 <= from < size and size <= to < source {
      next_below[to - size] = from
      is_top[from] = false
    }
  }

  var chains = List<List<Size>>()
  for top in 0..size {
    invariant every each in chains {
      every node in each { node < size }
    }

    if not is_top[top] { continue }
    var chain: List<Size> = [top], bottom: Size = top
    while next_below[bottom] is some(node) {
      chain.push(node)
      bottom = node
    }

    chains.push(chain)
  }

  chains
}

fn Cover.fits(self, order: Order) -> Bool {
  claim if result { @is_cover_of(order) }

  if @places.size != order.size { return false }
  for node, place in @places {
    if not (@chains.get(place.chain) is some(nodes) and nodes.get(place.depth) == node) {
      return false
    }
  }

  for chain, nodes in @chains {
    if nodes.is_empty() { return false }
    for depth, node in nodes {
      if @places.get(node) != Place { chain, depth } { return false }
      if depth > 0 and not order[node].has(nodes[depth - 1]) { return false }
    }
  }

  true
}

pub spec fn is_above(order: Order, high: Int, low: Int) -> Bool {
  0 <= low < order.size and any each in order[low] { each == high }
}

// Whether the lists hold only other nodes, and whatever is above a node is above those below it.
pub spec fn is_order(order: Order) -> Bool {
  (every low, highs in order {
    every high in highs { high < order.size and high != low }
  }) and is_transitive(order)
}

spec fn is_transitive(order: Order) -> Bool {
  opaque
  every high in 0..order.size {
    every middle in 0..order.size {
      every low in 0..order.size {
        if is_above(order, high, middle) and is_above(order, middle, low) {
          is_above(order, high, low)
        }
      }
    }
  }
}

// Whether these are chains of the order, and hold each node at its place and nowhere else.
pub spec fn Cover.is_cover_of(self, order: Order) -> Bool {
  @places.size == order.size
    and (every node, place in @places {
      place.chain < @chains.size
        and place.depth < @chains[place.chain].size
        and @chains[place.chain][place.depth] == node
    })
    and every chain, nodes in @chains {
      nodes.size > 0 and every depth, node in nodes {
        node < order.size
          and @places[node].chain == chain
          and @places[node].depth == depth
          and (depth == 0 or is_above(order, nodes[depth - 1], node))
      }
    }
}

pub proof fn chains_descend(order: Order, cover: Cover, high: Int, low: Int) {
  require is_order(order), cover.is_cover_of(order), 0 <= high < order.size, 0 <= low < order.size
  require cover.places[high].chain == cover.places[low].chain
  require cover.places[high].depth < cover.places[low].depth
  decreases cover.places[low].depth

  claim is_above(order, high, low)

  middle = cover.chains[cover.places[low].chain][cover.places[low].depth - 1]
  if middle != high { chains_descend(order, cover, high, middle) }
}
