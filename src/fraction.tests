type Bottom = u8 where it > 0

expect Fraction.of(6, 8) == Fraction.of(3, 4)
expect Fraction.of(0, 8) == Fraction.of(0)
expect Fraction.of(1, 2).plus(Fraction.of(1, 3)) == Fraction.of(5, 6)
expect Fraction.of(2, 3).times(Fraction.of(3, 4)) == Fraction.of(1, 2)
expect Fraction.of(1, 2).common_measure(Fraction.of(1, 3)) == Fraction.of(1, 6)
expect Fraction.of(7, 2).split() == (Nat.from_u64(3), Fraction.of(1, 2))
expect Fraction.of(1, 3).is_below(Fraction.of(1, 2)) and not Fraction.of(1).is_below(Fraction.of(1))

test "each operation can be undone exactly" (a: u64, b: Bottom, c: Bottom, d: Bottom) {
  (first, second) = (Fraction.of(a, b), Fraction.of(c, d))
  expect first.times(second).over(second) == first
  expect first.plus(second).distance(second) == first
  expect second.distance(first.plus(second)) == first
}
