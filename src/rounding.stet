// Rounds a divided amount to what can be measured in a kitchen. The portions are rounded together,
// so that 100 g in thirds is 33, 34 and 33 g, and not three times 33.
import big { Nat }
import ./division { Division }
import ./fraction { Fraction }
import ./tolerance { Quotient, Tolerance }
import ./units { Family, Unit }

// Amounts as whole numbers of one `step`, such as a gram or a quarter of a cup. `parts` has each
// portion, and then what's left.
pub type Rounded {
  pub readonly step: Fraction,
  pub readonly steps: Nat,
  pub readonly parts: List<Nat>,
}
  // The rounded portions and what's left add up exactly to the rounded total.
  claim @parts.sum(part => part.value()) == @steps.value()

pub fn Rounded.total(self) -> Fraction { @step.times(Fraction.whole(@steps)) }

pub fn Rounded.part(self, index: Size) -> Fraction { @step.times(Fraction.whole(@parts[index])) }

pub fn Rounded.left(self) -> Fraction { @part(@parts.size - 1) }

// Returns top / bottom to the nearest whole number. A half goes up.
fn nearest(top: Nat, bottom: Nat) -> Nat {
  require not bottom.is_zero()
  claim 2 * result.value() * bottom.value() <= 2 * top.value() + bottom.value()
  claim 2 * top.value() < 2 * result.value() * bottom.value() + bottom.value()

  found = top.add(top).add(bottom).div_rem(bottom.add(bottom)) else panic("it isn't zero")
  found.quotient
}

// True if `rounded` is less than one away from top / bottom.
spec fn is_within_one(rounded: Int, top: Int, bottom: Int) -> Bool {
  top - bottom < rounded * bottom < top + bottom
}

// Returns each size times top / bottom, as whole numbers. It rounds the running total and not each
// size, so the errors never pile up.
fn apportion(sizes: [Nat], top: Nat, bottom: Nat) -> (List<Nat>, Nat) {
  require not bottom.is_zero()
  claim result.0.size == sizes.size and result.0.sum(n => n.value()) == result.1.value()
  claim is_within_one(result.1.value(), sizes.sum(n => n.value()) * top.value(), bottom.value())
  claim every at, size in sizes {
    is_within_one(result.0[at].value(), size.value() * top.value(), bottom.value())
  }

  var parts = List<Nat>(), exact = Nat.zero(), rounded = Nat.zero()
  for at, size in sizes {
    // Each part is the gap between two rounded running totals, so the parts add up to the last.
    invariant parts.size == at and parts.sum(n => n.value()) == rounded.value()
    invariant exact.value() == sizes[..at].sum(n => n.value()) * top.value()
    invariant 2 * rounded.value() * bottom.value() <= 2 * exact.value() + bottom.value()
    invariant 2 * exact.value() < 2 * rounded.value() * bottom.value() + bottom.value()
    invariant every i in 0..at {
      is_within_one(parts[i].value(), sizes[i].value() * top.value(), bottom.value())
    }

    exact = exact.add(size.mul(top))
    next = nearest(exact, bottom)
    parts.push(next.checked_sub(rounded) else panic("a running total never falls"))
    rounded = next
  }

  (parts, rounded)
}

fn sizes(division: Division) -> List<Nat> { division.portions + [division.left] }

// Rounds to whole steps. `in_steps` is the exact total, counted in them.
fn to_steps(division: Division, in_steps: Fraction, step: Fraction) -> Rounded {
  // The total, and each portion, is less than one step from its exact amount.
  claim result.parts.size == division.portions.size + 1
  claim is_within_one(
    result.steps.value(),
    division.whole.value() * in_steps.top.value(),
    division.whole.value() * in_steps.bottom.value(),
  )
  claim every at, portion in division.portions {
    is_within_one(
      result.parts[at].value(),
      portion.value() * in_steps.top.value(),
      division.whole.value() * in_steps.bottom.value(),
    )
  }

  (parts, steps) = apportion(sizes(division), in_steps.top, division.whole.mul(in_steps.bottom))
  Rounded { step, steps, parts }
}

// Returns the amounts with no rounding at all.
pub fn exactly(division: Division, total: Fraction) -> Rounded {
  claim result.parts == division.portions + [division.left] and result.steps == division.whole
  claim result.step.top.value() * result.steps.value() * total.bottom.value()
    == total.top.value() * result.step.bottom.value()

  step = Fraction.new(total.top, total.bottom.mul(division.whole))
  Rounded { step, steps: division.whole, parts: sizes(division) }
}

// The steps to try, in a family's base unit, with the friendliest first. Each is a top and a
// bottom. For spoons they're a quarter and a third of a cup, a tablespoon, and so on down to an
// eighth of a teaspoon.
fn ladder(unit: Unit) -> List<(u64, u64)> {
  match unit.family {
    :counted if unit.is_rough() => [(1, 1)]
    :counted | :filled if unit.is_finely_divided() => [
      (1, 1),
      (1, 2),
      (1, 3),
      (1, 4),
      (1, 8),
      (1, 6),
      (1, 12),
      (1, 16),
    ]
    :grams | :millilitres => [(1, 1), (1, 2), (1, 4)]
    :spoons => [(60, 1), (80, 1), (15, 1), (15, 2), (5, 1), (5, 2), (5, 4), (5, 8)]
    :ounces => [(1, 1), (1, 2), (1, 4), (1, 8)]
    :counted | :filled => [(1, 1), (1, 2), (1, 3), (1, 4)]
  }
}

// Of a ladder's steps, this many are friendly enough that an exact fit beats a coarser near one.
table friendly_steps(family: Family) -> Size {
  :grams or :millilitres => 1
  :spoons or :ounces     => 3
  :counted or :filled    => 4
}

// Rounds to the friendliest step that keeps every amount close. With `keeps_total`, the total has
// been shown already, and only its portions are rounded.
pub fn for_kitchen(
  division: Division,
  total: Fraction,
  unit: Unit,
  keeps_total: Bool = false,
) -> Rounded {
  require not total.is_zero()

  steps = ladder(unit).map(((top, bottom)) => {
    step = Fraction.of(top, bottom)
    if keeps_total { step.common_measure(total) } else { step }
  })

  for step in steps.first_items(friendly_steps(unit.family)) {
    if attempt(division, total, step, :exact) is some(rounded) { return rounded }
  }

  for step in steps {
    if attempt(division, total, step, :usual) is some(rounded) { return rounded }
  }

  // This ends at the latest when the step is 4% of the smallest portion.
  widest = tolerance.widest_for(unit)
  var step = steps[steps.size - 1]
  loop {
    if attempt(division, total, step, widest) is some(rounded) { return rounded }
    step = step.times(Fraction.of(1, 2))
  }
}

// Returns none if this step would move the total, a portion or what's left by too much.
fn attempt(division: Division, total: Fraction, step: Fraction, limit: Tolerance) -> Rounded? {
  rounded = to_steps(division, total.over(step), step)
  for at, size in sizes(division) {
    exact = Quotient { top: total.top.mul(size), bottom: total.bottom.mul(division.whole) }
    if not limit.allows(length_of(rounded.parts[at], step), exact) { return none }
  }

  exact = Quotient { top: total.top, bottom: total.bottom }
  if limit.allows(length_of(rounded.steps, step), exact) { rounded } else { none }
}

fn length_of(steps: Nat, step: Fraction) -> Quotient {
  Quotient { top: step.top.mul(steps), bottom: step.bottom }
}
