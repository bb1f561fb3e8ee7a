// Sets of levels, by their positions among a factor's.
//
// These are made once, with the factor, and comparing two levels looks up just one member. A TagSet
// is made for comparing whole sets, and may have to search for a member that's one bit here.

import bitset { BitSet }

// Bits are the fastest to look up, but take room for every position up to the last. A level is
// often above just a few of a factor's thousands of codes, so a thin set is listed instead.
pub type Positions = packed(BitSet) | listed(Ascending)

pub type Ascending { positions: List<Size> }
  claim every later in 0..@positions.size {
    every earlier in 0..later { @positions[earlier] <= @positions[later] }
  }

// Returns the set of these positions, which takes at most a word for each.
pub fn Positions.of(positions: [Size]) -> Positions {
  claim every n: Int {
    result.has(n) == any given in positions { given == n }
  }

  if positions.all(position => position / 64 < positions.size) {
    :packed(BitSet.of(positions))
  } else {
    :listed(Ascending { positions: positions.sorted() })
  }
}

pub fn Positions.has(self, position: Int) -> Bool {
  match self {
    :packed(bits) => bits.has(position)
    :listed(list) => list.has(position)
  }
}

fn Ascending.has(self, position: Int) -> Bool {
  claim result == any each in @positions { each == position }

  at = @positions.partition_point(each => each < position)
  at < @positions.size and @positions[at] == position
}

pub spec fn is_subset(part: Positions, whole: Positions) -> Bool {
  every n: Int {
    if part.has(n) { whole.has(n) }
  }
}
