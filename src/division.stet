// How one amount of an ingredient is shared out. A Division holds proportions and not weights, so
// it's the same for any number of servings.
import big { Nat }
import ./fraction { Fraction, divide_evenly }
import ./ratio as ratios { Ratio, ratio }

// The amount is cut into `whole` equal parts. Each portion has some of them, and `left` has the
// others.
pub type Division {
  pub readonly whole: Nat,
  pub readonly portions: List<Nat>,
  pub readonly left: Nat,
}
  claim @whole.value() > 0
  // The portions and what's left add up exactly to the total.
  claim @portions.sum(portion => portion.value()) + @left.value() == @whole.value()

// Each portion, as a share of the total.
pub spec fn Division.shares(self) -> [Ratio] {
  @portions.map(portion => ratio(portion.value(), @whole.value()))
}

pub spec fn Division.rest(self) -> Ratio { ratio(@left.value(), @whole.value()) }

// What's left comes after the last portion.
pub spec fn Division.share_at(self, at: Int) -> Ratio { @shares().get(at) else @rest() }

spec fn Division.size_at(self, at: Int) -> Int { (@portions.get(at) else @left).value() }

pub fn Division.new() -> Division {
  claim result.portions.is_empty()

  Division { whole: Nat.from_u64(1), portions: [], left: Nat.from_u64(1) }
}

// Returns a division into portions of these sizes, with nothing left.
pub fn Division.in_proportion(sizes: [Nat]) -> Division {
  var whole = Nat.zero()
  for size in sizes { whole = whole.add(size) }
  if whole.is_zero() { panic("there's something to divide") }

  Division { whole, portions: sizes, left: Nat.zero() }
}

pub fn Division.share_left(self) -> Fraction {
  claim result.top.value() * @whole.value() == @left.value() * result.bottom.value()
  claim result.value() == @rest()

  Fraction.new(@left, @whole)
}

pub fn Division.share_of(self, portion: Size) -> Fraction {
  claim result.value() == @shares().get(portion)

  Fraction.new(@portions[portion], @whole)
}

// Takes this share of the total as a new portion. Returns false if that's more than remains.
pub fn Division.take_share(edit self, share: Fraction) -> Bool {
  // It's refused if it's more than remains, and only then.
  claim result == not (old self).rest().is_below(share.value()) by {
    ratios.order_of(
      (old @left).value(),
      (old @whole).value(),
      share.top.value(),
      share.bottom.value(),
    )
  }

  claim if not result { identical(self, old self) }

  // The new portion is exactly the share that was asked for, and no earlier one grows or shrinks.
  claim if result { @shares() == (old self).shares() + [share.value()] }

  // Each part is cut into `finer` smaller ones, so that the share is a whole number of them.
  common = share.bottom.gcd(@whole)
  finer = divide_evenly(share.bottom, common)
  wanted = share.top.mul(divide_evenly(@whole, common))
  left = @left.mul(finer).checked_sub(wanted) else return false

  var portions = each_times(@portions, finer)
  portions.push(wanted)
  spec before = self
  self = Division { whole: @whole.mul(finer), portions, left }
  proof {
    ratios.same_ratio(
      @portions[before.portions.size].value(),
      @whole.value(),
      share.top.value(),
      share.bottom.value(),
    )
    prove every at, earlier in before.shares() { @shares()[at] == earlier } by {
      ratios.same_ratio(
        @portions[at].value(),
        @whole.value(),
        before.portions[at].value(),
        before.whole.value(),
      )
    }
  }

  true
}

// Returns how the sum of two amounts is divided, if each portion has its share of both.
pub fn Division.combined(
  self,
  amount: Fraction,
  other: Division,
  other_amount: Fraction,
) -> Division {
  require @portions.size == other.portions.size
  spec mine = amount.value()
  spec theirs = other_amount.value()
  claim result.portions.size == @portions.size
  claim every at in 0..=@portions.size {
    mine.plus(theirs).times(result.share_at(at))
      == mine.times(@share_at(at)).plus(theirs.times(other.share_at(at)))
  } by {
    prove @share_at(at) == ratio(@size_at(at), @whole.value())
    (a, b, p, w) = (amount.top.value(), amount.bottom.value(), @size_at(at), @whole.value())
    (c, d, q, v) = (
      other_amount.top.value(),
      other_amount.bottom.value(),
      other.size_at(at),
      other.whole.value(),
    )
    prove a == 0 and c == 0 or result.size_at(at) == p * (a * d * v) + q * (c * b * w)
    ratios.share_of_sum(a, b, p, w, c, d, q, v)
  }

  if amount.is_zero() and other_amount.is_zero() { return self }

  // These are in the same proportion as one part of each.
  weight = amount.top.mul(other_amount.bottom).mul(other.whole)
  other_weight = other_amount.top.mul(amount.bottom).mul(@whole)
  Division {
    whole: @whole.mul(weight).add(other.whole.mul(other_weight)),
    portions: each_plus(each_times(@portions, weight), each_times(other.portions, other_weight)),
    left: @left.mul(weight).add(other.left.mul(other_weight)),
  }
}

pub fn each_plus(numbers: [Nat], others: [Nat]) -> List<Nat> {
  require numbers.size == others.size
  claim result.size == numbers.size
  claim every at, sum in result { sum.value() == numbers[at].value() + others[at].value() }
  claim result.sum(n => n.value()) == numbers.sum(n => n.value()) + others.sum(n => n.value())

  var sums = List<Nat>()
  for at, number in numbers { sums.push(number.add(others[at])) }

  sums
}

fn each_times(numbers: [Nat], factor: Nat) -> List<Nat> {
  claim result.size == numbers.size
  claim every at, number in numbers { result[at].value() == number.value() * factor.value() }
  claim result.sum(n => n.value()) == numbers.sum(n => n.value()) * factor.value()

  var products = List<Nat>()
  for at, number in numbers {
    invariant products.size == at
    invariant every i in 0..at { products[i].value() == numbers[i].value() * factor.value() }
    invariant products.sum(n => n.value()) == numbers[..at].sum(n => n.value()) * factor.value()

    products.push(number.mul(factor))
  }

  products
}
