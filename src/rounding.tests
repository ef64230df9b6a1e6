import ./measure { Measure }

type Small = u8 where it > 0
type Positive = u16 where it > 0

fn divided(bottoms: [u64]) -> Division {
  var division = Division.new()
  for bottom in bottoms { _ = division.take_share(Fraction.of(1, bottom)) }
  division
}

// Returns the rounded total, and then each portion. Each of `bottoms` takes 1 / bottom.
fn shown(written: Str, top: u64, bottom: u64, bottoms: [u64] = []) -> Text {
  (Measure { amount, unit }, _) = measure.read(written) else panic("it's a measure")
  rounded = for_kitchen(divided(bottoms), amount.times(Fraction.of(top, bottom)), unit)
  amounts = [rounded.total()] + List.filled_by(bottoms.size, at => rounded.part(at))
  amounts.map(each_amount => Measure { amount: each_amount, unit }.write()).join(", ")
}

test "scaled amounts come out in kitchen fractions" {
  expect shown("250 g", 4, 3) == "333 g"
  expect shown("15 g", 1, 2) == "7½ g"
  expect shown("1 cup", 5, 3) == "1⅔ cups"
  expect shown("1 cup", 7, 6) == "1 cup + 3 tbsp"
  expect shown("¾ cup", 1, 2) == "6 tbsp"
  expect shown("½ tsp", 5, 6) == "⅜ tsp"
  expect shown("⅛ tsp", 1, 2) == "1/16 tsp"
  expect shown("3", 5, 4) == "3¾"
  expect shown("2", 1, 3) == "⅔"
  expect shown("½", 7, 4) == "1"
  expect shown("a pinch", 7, 4) == "2 pinches"
}

test "rounded portions add up to the rounded total" {
  expect shown("50 g", 2, 1, [3, 3, 3]) == "100 g, 33 g, 34 g, 33 g"
  expect shown("250 g", 1, 2, [2, 2]) == "125 g, 63 g, 62 g"
  expect shown("2 cups", 1, 2, [2, 3, 6]) == "1 cup, ½ cup, ⅓ cup, 2 tbsp + 2 tsp"
}

test "no amount is rounded away, or by more than a quarter" (
  top: Positive,
  bottom: Positive,
  bottoms: List<Small>,
  keeps_total: Bool,
) {
  division = divided(bottoms.first_items(5).map(small => u64(small)))
  total = Fraction.of(top, bottom)
  unit = units.named(each("g", "ml", "cup", "oz", "clove", "pinch")) else panic("it's a unit")
  rounded = for_kitchen(division, total, unit, keeps_total)

  var sum = Fraction.of(0)
  for at, size in sizes(division) {
    exact = total.times(Fraction.new(size, division.whole))
    expect not exact.is_below(rounded.part(at).distance(exact).times(Fraction.of(4)))
    sum = sum.plus(rounded.part(at))
  }

  expect sum == rounded.total()
  expect not keeps_total or sum == total
}
