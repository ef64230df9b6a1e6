// How far rounding may move an amount. README.md gives these limits, and NOTES.md says what's
// small.
import big { Nat }
import ./fraction { Fraction }
import ./ratio as ratios { Ratio, ratio }
import ./units { Unit }

// The limits are written here for the claims, and again below for the code, so that one slip can't
// change both. Amounts are in their family's base unit, and a teaspoon is 5 ml.
pub spec fn small_below(unit: Unit) -> Ratio {
  opaque
  if unit.family is :grams | :millilitres { return ratio(3, 1) }
  if unit.family is :spoons { return ratio(3 * 5, 2) }
  if unit.family is :ounces { return ratio(3, 2) }
  if unit.family is :filled { return ratio(1, 4) }

  match unit.singular {
    "fl oz" | "pint" | "quart" | "gallon" | "stick" | "dozen" => ratio(1, 4)
    "pinch" | "dash" | "drop" | "splash" | "knob" | "handful" => ratio(12, 1)
    else => ratio(3, 1)
  }
}

// True if a cook may be shown this amount in place of the exact one.
pub spec fn is_fair(shown: Ratio, exact: Ratio, unit: Unit) -> Bool {
  opaque
  shown.is_within(if exact.is_below(small_below(unit)) { 25 } else { 4 }, exact)
}

// True if a cook may be shown this count of eggs in place of the exact one.
pub spec fn is_fair_for_eggs(shown: Ratio, exact: Ratio) -> Bool {
  if exact.is_below(ratio(1, 1)) {
    is_fair(shown, exact, units.item)
  } else {
    shown.is_nearest_whole(exact)
  }
}

pub spec fn is_egg_count(count: Ratio) -> Bool { count.bottom == 1 or count.is_below(ratio(1, 1)) }

// The low end of a divided range may have to go up to a whole number, so that its parts can be
// whole.
pub spec fn is_raised(shown: Ratio, exact: Ratio) -> Bool {
  shown.bottom == 1 and exact.is_below(shown)
}

// A part may have to move further, so that the parts add up.
pub spec fn is_fair_part_of_eggs(shown: Ratio, exact: Ratio) -> Bool {
  is_egg_count(shown) and if exact.top > 0 { shown.top > 0 }
}

pub type Tolerance =
  | exact
  | usual             // 4%
  | widest(Fraction)  // a quarter for an amount that's below this one, and 4% for any other

// Returns the widest tolerance for amounts in this unit. Below these sizes, which are in the
// family's base unit, the fractions that a cook uses are too far apart to be within 4%.
pub fn widest_for(unit: Unit) -> Tolerance {
  claim result is :widest(small) and small.value() == small_below(unit)

  :widest(match unit.family {
    :grams | :millilitres => Fraction.of(3)
    :spoons => Fraction.of(15, 2)
    :ounces => Fraction.of(3, 2)
    :counted | :filled if unit.is_finely_divided() => Fraction.of(1, 4)
    :counted | :filled => Fraction.of(if unit.is_rough() { 12 } else { 3 })
  })
}

// A fraction that isn't reduced, since that would take longer than comparing it does.
pub data Quotient { top: Nat, bottom: Nat }

pub spec fn Quotient.value(self) -> Ratio { ratio(@top.value(), @bottom.value()) }

pub spec fn Tolerance.percent(self, exact: Ratio) -> Int {
  match self {
    :exact => 0
    :usual => 4
    :widest(small) => if exact.is_below(small.value()) { 25 } else { 4 }
  }
}

pub spec fn Tolerance.covers(self, shown: Ratio, exact: Ratio) -> Bool {
  shown.is_within(@percent(exact), exact)
}

pub fn Tolerance.allows(self, shown: Quotient, exact: Quotient) -> Bool {
  require not shown.bottom.is_zero() and not exact.bottom.is_zero()
  claim result == @covers(shown.value(), exact.value())

  proof {
    (top, bottom) = (exact.top.value(), exact.bottom.value())
    ratios.closeness_of(
      shown.top.value(),
      shown.bottom.value(),
      @percent(exact.value()),
      top,
      bottom,
    )
    if self is :widest(small) {
      ratios.order_of(top, bottom, small.top.value(), small.bottom.value())
    }
  }

  (wanted, given) = (exact.top.mul(shown.bottom), shown.top.mul(exact.bottom))
  error = wanted.checked_sub(given) else given.checked_sub(wanted) else panic("one is the larger")
  parts: u64 = match self {
    :exact => return error.is_zero()
    :usual => 25
    :widest(small) => {
      is_small = exact.top.mul(small.bottom).compare(small.top.mul(exact.bottom)) < 0
      if is_small { 4 } else { 25 }
    }
  }

  error.mul(Nat.from_u64(parts)).compare(wanted) <= 0
}

// Whatever meets one of the three tolerances is fair.
pub proof fn covered_is_fair(limit: Tolerance, unit: Unit, shown: Ratio, exact: Ratio) {
  require if limit is :widest(small) { small.value() == small_below(unit) }
  claim if limit.covers(shown, exact) { is_fair(shown, exact, unit) }
}

// A fair amount is zero only if the exact one is, and is never more than a quarter off.
pub proof fn fair_is_harmless(shown: Ratio, exact: Ratio, unit: Unit) {
  require is_fair(shown, exact, unit)
  claim (shown.top > 0) == (exact.top > 0)
  claim shown.is_within(25, exact)
}

// Nor is a count of eggs ever rounded to zero.
pub proof fn fair_eggs_are_harmless(shown: Ratio, exact: Ratio) {
  claim if is_fair_for_eggs(shown, exact) { (shown.top > 0) == (exact.top > 0) }
  claim if is_raised(shown, exact) { shown.top > 0 }
}
