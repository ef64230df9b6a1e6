// Exact fractions that are never negative. They have no size limit, so no number that a cook types
// can overflow, and neither can any chain of halves and thirds.
import big { Nat }
import ./ratio as ratios { Ratio, ratio }

// A Fraction is kept in its lowest terms, so `==` compares values.
pub type Fraction { pub readonly top: Nat, pub readonly bottom: Nat }
  claim @bottom.value() > 0

pub spec fn Fraction.value(self) -> Ratio { ratio(@top.value(), @bottom.value()) }

// Divides by a number that's known to go in evenly, such as a common divisor. The library's `gcd`
// isn't proved, so the proofs rest on the test that's made here.
pub fn divide_evenly(number: Nat, divisor: Nat) -> Nat {
  claim divisor.value() > 0 and result.value() * divisor.value() == number.value()

  found = number.div_rem(divisor) else panic("a common divisor is never zero")
  if not found.remainder.is_zero() { panic("a common divisor leaves no remainder") }
  found.quotient
}

pub fn Fraction.new(top: Nat, bottom: Nat) -> Fraction {
  require not bottom.is_zero()
  claim result.top.value() * bottom.value() == top.value() * result.bottom.value()
  claim result.value() == ratio(top.value(), bottom.value()) by {
    ratios.same_ratio(result.top.value(), result.bottom.value(), top.value(), bottom.value())
  }

  common = top.gcd(bottom)
  if common.to_u64() == 1 { return Fraction { top, bottom } }
  Fraction { top: divide_evenly(top, common), bottom: divide_evenly(bottom, common) }
}

pub fn Fraction.of(top: u64, bottom: u64 = 1) -> Fraction {
  require bottom > 0
  claim result.value() == ratio(top, bottom)

  if bottom == 1 { return Fraction.whole(Nat.from_u64(top)) }
  Fraction.new(Nat.from_u64(top), Nat.from_u64(bottom))
}

pub fn Fraction.whole(number: Nat) -> Fraction {
  claim result.value() == ratio(number.value(), 1)

  Fraction { top: number, bottom: Nat.from_u64(1) }
}

pub fn Fraction.is_zero(self) -> Bool { @top.is_zero() }

pub fn Fraction.is_whole(self) -> Bool { @bottom.to_u64() == 1 }

pub fn Fraction.is_below(self, other: Fraction) -> Bool {
  claim result == @value().is_below(other.value()) by {
    ratios.order_of(@top.value(), @bottom.value(), other.top.value(), other.bottom.value())
  }

  @top.mul(other.bottom).compare(other.top.mul(@bottom)) < 0
}

pub fn Fraction.plus(self, other: Fraction) -> Fraction {
  claim result.value() == @value().plus(other.value()) by {
    ratios.sum_of(@top.value(), @bottom.value(), other.top.value(), other.bottom.value())
  }

  Fraction.new(@top.mul(other.bottom).add(other.top.mul(@bottom)), @bottom.mul(other.bottom))
}

// Returns the difference, whichever of the two is larger.
pub fn Fraction.distance(self, other: Fraction) -> Fraction {
  claim if not @value().is_below(other.value()) {
    result.value() == @value().minus(other.value())
  } by {
    ratios.order_of(@top.value(), @bottom.value(), other.top.value(), other.bottom.value())
    ratios.difference_of(@top.value(), @bottom.value(), other.top.value(), other.bottom.value())
  }

  (mine, theirs) = (@top.mul(other.bottom), other.top.mul(@bottom))
  gap = mine.checked_sub(theirs) else theirs.checked_sub(mine) else panic("one is the larger")
  Fraction.new(gap, @bottom.mul(other.bottom))
}

pub fn Fraction.times(self, other: Fraction) -> Fraction {
  claim result.value() == @value().times(other.value()) by {
    ratios.product_of(@top.value(), @bottom.value(), other.top.value(), other.bottom.value())
  }

  Fraction.new(@top.mul(other.top), @bottom.mul(other.bottom))
}

pub fn Fraction.over(self, divisor: Fraction) -> Fraction {
  require not divisor.is_zero()
  claim result.value() == @value().over(divisor.value()) by {
    ratios.quotient_of(@top.value(), @bottom.value(), divisor.top.value(), divisor.bottom.value())
  }

  claim divisor.value().times(result.value()) == @value() by {
    ratios.over_undoes_times(
      @top.value(),
      @bottom.value(),
      divisor.top.value(),
      divisor.bottom.value(),
    )
  }

  Fraction.new(@top.mul(divisor.bottom), @bottom.mul(divisor.top))
}

// Returns the largest fraction that goes evenly into both.
pub fn Fraction.common_measure(self, other: Fraction) -> Fraction {
  Fraction.new(@top.mul(other.bottom).gcd(other.top.mul(@bottom)), @bottom.mul(other.bottom))
}

// Returns the whole number and the part that's below one.
pub fn Fraction.split(self) -> (Nat, Fraction) {
  found = @top.div_rem(@bottom) else panic("the bottom is never zero")
  (found.quotient, Fraction.new(found.remainder, @bottom))
}
