expect fewest_chains([]).chains.is_empty()
expect fewest_chains([[], []]).chains == [[0], [1]]
expect fewest_chains([[1, 2], [2], []]).chains == [[2, 1, 0]]

// Joining 0 to the first node above it would leave three chains.
expect fewest_chains([[2, 3], [2], [], []]).chains == [[2, 1], [3, 0]]

// Both chains would go through 2, so one has to skip it.
expect fewest_chains([[2, 3, 4], [2, 3, 4], [3, 4], [], []]).chains.size == 2

fn cover(chains: [List<Size>], places: [(Size, Size)]) -> Cover {
  Cover { chains, places: places.map(((chain, depth)) => Place { chain, depth }) }
}

test "the check rejects a chain that's upside down or empty, and a node that's lost or repeated" {
  order: Order = [[1], []]
  expect cover([[1, 0]], [(0, 1), (0, 0)]).fits(order)
  expect not cover([[0, 1]], [(0, 0), (0, 1)]).fits(order)
  expect not cover([[1, 0], []], [(0, 1), (0, 0)]).fits(order)
  expect not cover([[1]], [(0, 0), (0, 0)]).fits(order)
  expect not cover([[1, 0], [1]], [(0, 1), (0, 0)]).fits(order)
}
