// Sets of tags, by their numbers. Numbers that are close together are compared 64 at a time, and a
// gap between them costs nothing.
//
// Positions wouldn't do for these. It's made for looking up one member, and an audit has to ask of
// each pair of cases whether one's whole set includes the other's.

// Bit k stands for the number `64 * index + k`.
data Block { index: Size, bits: u64 }

pub type TagSet { blocks: List<Block> }
  claim every later in 0..@blocks.size {
    every earlier in 0..later { @blocks[earlier].index < @blocks[later].index }
  }

pub fn TagSet.of(numbers: [Size]) -> TagSet {
  claim every n: Int {
    result.marks(n) == any given in numbers { given == n }
  }

  var set = TagSet { blocks: [] }
  for number in numbers { set.add(number) }
  set
}

fn TagSet.add(edit self, number: Size) {
  claim every n: Int { @marks(n) == (n == number or (old self).marks(n)) }

  (index, bit) = (number / 64, u64(1) << (number % 64))
  at = @find(index)
  if @is_at(at, index) {
    @blocks[at].bits |= bit
  } else {
    @blocks.insert(at, Block { index, bits: bit })
  }
}

// Returns where the block with this index is, or would go.
inline fn TagSet.find(self, index: Size) -> Size {
  claim result <= @blocks.size
  claim every at, block in @blocks { (at < result) == (block.index < index) }

  // Most sets have no gaps.
  if @is_at(index, index) { return index }
  @blocks.partition_point(block => block.index < index)
}

inline fn TagSet.is_at(self, at: Size, index: Size) -> Bool {
  at < @blocks.size and @blocks[at].index == index
}

pub fn TagSet.has(self, number: Size) -> Bool {
  claim result == @marks(number)

  at = @find(number / 64)
  @is_at(at, number / 64) and (@blocks[at].bits >> (number % 64)) & 1 == 1
}

pub fn TagSet.has_all(self, other: TagSet) -> Bool {
  claim result == @includes(other)

  // Sets often start with the same blocks, and those needn't be searched for.
  common = min(@blocks.size, other.blocks.size)
  var start: Size = 0
  while start < common and @blocks[start].index == other.blocks[start].index {
    // This has all of the other's blocks so far.
    invariant every i in 0..start { @covers(other.blocks[i]) }

    if not @has_block(start, other.blocks[start]) { return false }
    start += 1
  }

  var next = start
  for done in start..other.blocks.size {
    block = other.blocks[done]
    if not @is_at(next, block.index) { next = @find(block.index) }
    if not @has_block(next, block) { return false }
    if next < @blocks.size { next += 1 }
  }

  true
}

// Whether this has all of a block's numbers. If it has a block with that index, it's the one at
// `at`.
inline fn TagSet.has_block(self, at: Size, block: Block) -> Bool {
  proved require every i, mine in @blocks {
    if mine.index == block.index { i == at }
  }

  claim result == @covers(block)

  missing = if @is_at(at, block.index) { block.bits & ~@blocks[at].bits } else { block.bits }
  spec first = 64 * block.index + missing.trailing_zeros()
  prove if missing != 0 { block.marks(first) and not @marks(first) }
  missing == 0
}

// Gathers the numbers that some sets use, to find out whether they're spread over too many blocks.
// `blocks` has a bit for each number that it has seen, and `count` says how many those are.
pub type Census { blocks: List<u64>, count: Int }
  claim @count == @blocks.sum(bits => bits.count_ones())

// The numbers have to be below `limit`.
pub fn Census.new(limit: Size) -> Census {
  Census { blocks: List.filled(limit.ceil_div(64), u64(0)), count: 0 }
}

pub fn Census.add(edit self, set: TagSet) {
  for block in set.blocks {
    edit seen = @blocks.get(block.index) else panic("each tag in use has a number")
    @count += (block.bits & ~seen).count_ones()
    seen |= block.bits
  }
}

pub fn Census.is_scattered(self) -> Bool { @blocks.count(bits => bits != 0) > @block_allowance() }

// More sets only raise the allowance, so once it covers every block, they needn't be counted.
pub fn Census.can_be_scattered(self) -> Bool { @blocks.size > @block_allowance() }

// Twice the blocks that the numbers would fill if they had no gaps, and one for the remainder.
fn Census.block_allowance(self) -> Int { 2 * @count / 64 + 1 }

spec fn Block.marks(self, n: Int) -> Bool { n >= 0 and n / 64 == @index and has_bit(@bits, n % 64) }

pub spec fn TagSet.marks(self, n: Int) -> Bool {
  opaque
  any block in @blocks { block.marks(n) }
}

spec fn TagSet.covers(self, block: Block) -> Bool {
  every n: Int {
    if block.marks(n) { @marks(n) }
  }
}

pub spec fn TagSet.includes(self, other: TagSet) -> Bool {
  every n: Int {
    if other.marks(n) { @marks(n) }
  }
}
