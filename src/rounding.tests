import ./measure { Measure }

type Small = u8 where it > 0
type Positive = u16 where it > 0

fn divided(bottoms: [u64]) -> Division {
  var division = Division.new()
  for bottom in bottoms { _ = division.take_share(Fraction.of(1, bottom)) }
  division
}

// Returns the rounded total, and then each portion. Each of `bottoms` takes 1 / bottom.
fn shown(written: Str, top: u64, bottom: u64, bottoms: [u64] = []) -> Text {
  (Measure { amount, unit }, _) = measure.read(written) else panic("it's a measure")
  rounded = for_kitchen(divided(bottoms), amount.times(Fraction.of(top, bottom)), unit)
  amounts = [rounded.total()] + List.filled_by(bottoms.size, at => rounded.part(at))
  amounts.map(each_amount => Measure { amount: each_amount, unit }.write()).join(", ")
}

test "scaled amounts come out in kitchen fractions" {
  expect shown("250 g", 4, 3) == "333 g"
  expect shown("15 g", 1, 2) == "7½ g"
  expect shown("1 cup", 5, 3) == "1⅔ cups"
  expect shown("1 cup", 7, 6) == "1 cup + 3 tbsp"
  expect shown("¾ cup", 1, 2) == "6 tbsp"
  expect shown("½ tsp", 5, 6) == "⅜ tsp"
  expect shown("⅛ tsp", 1, 2) == "1/16 tsp"
  expect shown("3", 5, 4) == "3¾"
  expect shown("2", 1, 3) == "⅔"
  expect shown("½", 7, 4) == "1"
  expect shown("a pinch", 7, 4) == "2 pinches"
}

// The proofs hold for any ladder, so these say which steps each one has.
test "each step is used where it's the first that's close enough" {
  (written, expected) = each(
    ("10.3 g", "10 g"),
    ("4.63 g", "4½ g"),
    ("2.32 g", "2¼ g"),
    ("2.07 cups", "2 cups"),
    ("1.37 cups", "1⅓ cups"),
    ("9.3 tbsp", "9 tbsp"),
    ("4.47 tbsp", "4½ tbsp"),
    ("6.74 tsp", "2 tbsp + 1 tsp"),
    ("3.63 tsp", "3½ tsp"),
    ("2.32 tsp", "2¼ tsp"),
    ("1.1 tsp", "1⅛ tsp"),
    ("10.3 oz", "10 oz"),
    ("4.63 oz", "4½ oz"),
    ("2.32 oz", "2¼ oz"),
    ("1.07 oz", "1⅛ oz"),
    ("10.3", "10"),
    ("4.63", "4½"),
    ("2.28", "2⅓"),
    ("1.22", "1¼"),
    ("10.3 pints", "10 pints"),
    ("4.63 pints", "4½ pints"),
    ("2.28 pints", "2⅓ pints"),
    ("1.22 pints", "1¼ pints"),
    ("1.15 pints", "1⅛ pints"),
    ("1.2 pints", "1⅙ pints"),
    ("0.41 pint", "5/12 pint"),
    ("0.2 pint", "3/16 pint"),
  )
  expect shown(written, 1, 1) == expected
}

test "an exact fit beats a coarser step only if it's a friendly one" {
  for kept in ["2 cups + 1 tbsp", "10¼ oz", "10¼", "10¼ packed cups"] {
    expect shown(kept, 1, 1) == kept
  }

  expect shown("20½ g", 1, 1) == "21 g"
  expect shown("2 cups + ½ tbsp", 1, 1) == "2 cups"
  expect shown("10⅛ oz", 1, 1) == "10 oz"
  expect shown("10⅛ packed cups", 1, 1) == "10 packed cups"
}

test "rounded portions add up to the rounded total" {
  expect shown("50 g", 2, 1, [3, 3, 3]) == "100 g, 33 g, 34 g, 33 g"
  expect shown("250 g", 1, 2, [2, 2]) == "125 g, 63 g, 62 g"
  expect shown("2 cups", 1, 2, [2, 3, 6]) == "1 cup, ½ cup, ⅓ cup, 2 tbsp + 2 tsp"
}

test "no amount is rounded away, or by more than a quarter" (
  top: Positive,
  bottom: Positive,
  bottoms: List<Small>,
  keeps_total: Bool,
) {
  division = divided(bottoms.first_items(5).map(small => u64(small)))
  total = Fraction.of(top, bottom)
  unit = units.named(each("g", "ml", "cup", "oz", "clove", "pinch")) else panic("it's a unit")
  rounded = for_kitchen(division, total, unit, keeps_total)

  var sum = Fraction.of(0)
  for at, size in sizes(division) {
    exact = total.times(Fraction.new(size, division.whole))
    expect not exact.is_below(rounded.part(at).distance(exact).times(Fraction.of(4)))
    sum = sum.plus(rounded.part(at))
  }

  expect sum == rounded.total()
  expect not keeps_total or sum == total
}

test "a measure that's never converted isn't rounded as an egg is" {
  expect shown("3/4 packed cup", 3, 2) == "1⅛ packed cups"
  expect shown("3/4 pint", 3, 2) == "1⅛ pints"
  expect shown("1/2 stick", 7, 4) == "⅞ stick"
  expect shown("1 heaped tbsp", 6, 5) == "1⅙ heaped tbsp"
}

test "a small portion doesn't let a larger one move further" {
  // In quarters, these would be 4¼ and ½, and so would leave 3¾ where 3.54 is exact.
  expect shown("33", 1, 8, [7]) == "4⅛, ⅝"
}

// Each is the least amount that isn't small, from NOTES.md.
const smallest_usual: List<Text> = [
  "3 g", "0.003 kg", "3 ml", "0.03 dl", "1½ tsp", "1/32 cup", "1½ oz", "3/32 lb", "3", "3 cloves",
  "3 cans", "12 pinches", "12 handfuls", "¼ packed cup", "¼ heaped tsp", "¼ pint", "¼ quart",
  "¼ gallon", "¼ fl oz", "¼ stick", "¼ dozen",
]

test "only an amount that's small for its unit moves by over 4%" {
  (least, _) = measure.read(each(smallest_usual)) else panic("it's a measure")
  for bottoms in [List<u64>(), [2], [3, 3], [7, 20]] {
    division = divided(bottoms)
    for sevenths in 1..=42 {
      total = least.amount.times(Fraction.of(u64(sevenths), 7))
      rounded = for_kitchen(division, total, least.unit)
      var pairs: List<(Fraction, Fraction)> = [(rounded.total(), total)]
      for at, size in sizes(division) {
        pairs.push((rounded.part(at), total.times(Fraction.new(size, division.whole))))
      }

      for (given, exact) in pairs {
        parts = Fraction.of(if exact.is_below(least.amount) { 4 } else { 25 })
        expect not exact.is_below(given.distance(exact).times(parts))
      }
    }
  }
}

test "an amount that isn't divided and isn't small keeps to a cook's fractions" (top: Positive) {
  (least, _) = measure.read(each("3 g", "3", "12 pinches")) else panic("it's a measure")
  total = least.amount.plus(Fraction.of(top, 1000))
  expect Measure {
    ..least,
    amount: for_kitchen(Division.new(), total, least.unit).total(),
  }.is_friendly()
}

// Returns the total, and then each part. The portion is measured, in the range's base unit.
fn shown_ends(written: Str, portion: Fraction? = none) -> Text {
  (total, _) = ranges.read(written) else panic("it's a range")
  var division = Division.new(), spread = Division.new()
  if portion is some(amount) {
    expect division.take_share(amount.over(total.low.amount)) and spread.take_share(Fraction.of(0))
  }

  (low, high) = ends_for_kitchen(division, spread, total, false)
  ends = [(low.total(), high.total())]
    + List.filled_by(low.parts.size, at => (low.part(at), high.part(at)))
  ends
    .map(
      ((least, most)) => Range {
        low: Measure { ..total.low, amount: least },
        high: Measure { ..total.low, amount: most },
      }.write()
    )
    .join(", ")
}

test "each end of a range has its own step" { expect shown_ends("2.28-10.3") == "2⅓-10, 2⅓-10" }

test "but not if the range would run backwards" {
  expect shown("10.25", 1, 1) == "10¼" and shown("10.3", 1, 1) == "10"
  expect shown_ends("10.25-10.3") == "10, 10"
}

test "nor if a measured portion would have two sizes" {
  // By themselves, the ends would give this portion 10¼ and 10.
  expect shown_ends("20.25-30.2", Fraction.of(41, 4)) == "20-30, 10, 10-20"
}

test "a step is found for any divided range" (
  low: u8,
  gap: u8,
  bottom: Small,
  bottoms: List<(Small, Bool)>,
  keeps_total: Bool,
) {
  var division = Division.new(), spread = Division.new()
  for (size, is_measured) in bottoms.first_items(5) {
    if division.take_share(Fraction.of(1, size)) {
      expect spread.take_share(Fraction.of(if is_measured { 0 } else { 1 }, size))
    }
  }

  unit = units.named(each("g", "cup", "oz", "clove", "pinch")) else panic("it's a unit")
  total = Range {
    low: Measure { amount: Fraction.of(low, bottom), unit },
    high: Measure { amount: Fraction.of(u64(low) + gap, bottom), unit },
  }

  (least, most) = ends_for_kitchen(division, spread, total, keeps_total)
  for at, size in sizes(division) {
    exact = total.low.amount.times(Fraction.new(size, division.whole))
      .plus(total.spread().times(Fraction.new(sizes(spread)[at], spread.whole)))
    expect not exact.is_below(most.part(at).distance(exact).times(Fraction.of(4)))
    expect not most.part(at).is_below(least.part(at))
  }
}
