fn picked(order: Order) -> List<Size> { Set.of(leaders_of(order)).keys().sorted() }

expect leaders_of([]).is_empty()
expect leaders_of([[], []]) == [0, 1]
expect leaders_of([[1, 2], [2], []]) == [2, 2, 2]

// The two lower nodes outnumber the one above them.
expect picked([[2], [2], []]) == [0, 1]

// Of [0, 1], [0, 3] and [2, 3], the last is the highest.
expect picked([[2], [2, 3], [], []]) == [2, 3]

// In a zigzag with an extra lower node, each leader that moves down forces the next one to.
expect picked([[4], [4, 5], [5, 6], [6], [], [], []]) == [0, 1, 2, 3]
