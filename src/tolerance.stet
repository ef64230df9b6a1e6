// How far rounding may move an amount. NOTES.md gives these limits.
import big { Nat }
import ./fraction { Fraction }
import ./units { Unit }

pub type Tolerance =
  | exact
  | usual             // 4%
  | widest(Fraction)  // a quarter for an amount that's below this one, and 4% for any other

// Returns the widest tolerance for amounts in this unit. Below these sizes, which are in the
// family's base unit, the fractions that a cook uses are too far apart to be within 4%.
pub fn widest_for(unit: Unit) -> Tolerance {
  :widest(match unit.family {
    :grams | :millilitres => Fraction.of(3)
    :spoons => Fraction.of(15, 2)
    :ounces => Fraction.of(3, 2)
    :counted | :filled if unit.is_finely_divided() => Fraction.of(1, 4)
    :counted | :filled => Fraction.of(if unit.is_rough() { 12 } else { 3 })
  })
}

// A fraction that isn't reduced, since that would take longer than comparing it does.
pub data Quotient { top: Nat, bottom: Nat }

pub fn Tolerance.allows(self, shown: Quotient, exact: Quotient) -> Bool {
  (wanted, given) = (exact.top.mul(shown.bottom), shown.top.mul(exact.bottom))
  error = wanted.checked_sub(given) else given.checked_sub(wanted) else panic("one is the larger")
  parts: u64 = match self {
    :exact => return error.is_zero()
    :usual => 25
    :widest(small) => {
      is_small = exact.top.mul(small.bottom).compare(small.top.mul(exact.bottom)) < 0
      if is_small { 4 } else { 25 }
    }
  }

  error.mul(Nat.from_u64(parts)).compare(wanted) <= 0
}
