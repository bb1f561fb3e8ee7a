// Numbers for the tests of Positions and TagSet.

// These are at the edges of blocks of 64, and leave gaps between some. So of their subsets, some
// are packed as Positions and some are listed.
pub const samples: List<Size> = [128, 0, 70_000, 64, 63, 191]

// Returns the samples whose bits are set in `choice`.
pub fn subset(choice: Int) -> List<Size> {
  var chosen = List<Size>()
  for at, number in samples {
    if (choice >> at) & 1 == 1 { chosen.push(number) }
  }

  chosen
}
