test "a half and a third leave a sixth" {
  var division = Division.new()
  expect division.take_share(Fraction.of(1, 2)) and division.take_share(Fraction.of(1, 3))
  expect division.share_of(0) == Fraction.of(1, 2) and division.share_of(1) == Fraction.of(1, 3)
  expect division.share_left() == Fraction.of(1, 6)
}

test "seven sevenths use it all, and an eighth is refused" {
  var division = Division.new()
  for _ in 0..7 { expect division.take_share(Fraction.of(1, 7)) }
  expect division.left.is_zero()
  expect not division.take_share(Fraction.of(1, 7))
}

test "halving what's left never runs out of precision" {
  var division = Division.new()
  for _ in 0..100 {
    expect division.take_share(division.share_left().times(Fraction.of(1, 2)))
  }

  expect division.share_left() == Fraction.new(Nat.from_u64(1), Nat.from_u64(1).shl(100))
}
