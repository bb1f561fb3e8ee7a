fn strength(score: Int, advantages: [Size]) -> Strength {
  Strength { merits: [:score(score), :advantages(TagSet.of(advantages))] }
}

test "a tie counts as at least as strong" { expect strength(1, [2]).is_at_least(strength(1, [2])) }

test "a gain on one factor doesn't make up for a loss on another" {
  expect not strength(1000, []).is_at_least(strength(1, [2]))
  expect not strength(1, [2]).is_at_least(strength(1000, []))
}

test "advantages are compared by inclusion, and not by how many there are" {
  expect strength(0, [1, 2, 200]).is_at_least(strength(0, [1, 200]))
  expect not strength(0, [1, 2, 3]).is_at_least(strength(0, [200]))
}
