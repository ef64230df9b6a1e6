// Rounds a divided amount to what can be measured in a kitchen. The portions are rounded together,
// so that 100 g in thirds is 33, 34 and 33 g, and not three times 33.
part egg_ranges, egg_rounding, range_rounding

import big { Nat }
import ./division { Division }
import ./fraction { Fraction }
import ./measure { Measure }
import ./ranges { Range }
import ./ratio as ratios { Ratio, ratio }
import ./tolerance { Quotient, Tolerance, is_fair }
import ./units { Family, Unit }

// Amounts as whole numbers of one `step`, such as a gram or a quarter of a cup. `parts` has each
// portion, and then what's left.
pub type Rounded {
  pub readonly step: Fraction,
  pub readonly steps: Nat,
  pub readonly parts: List<Nat>,
}
  // The rounded portions and what's left add up exactly to the rounded total.
  claim @parts.sum(part => part.value()) == @steps.value()

pub spec fn Rounded.amount_of(self, steps: Nat) -> Ratio {
  @step.value().times(ratio(steps.value(), 1))
}

pub fn Rounded.total(self) -> Fraction {
  claim result.value() == @amount_of(@steps)

  @step.times(Fraction.whole(@steps))
}

pub fn Rounded.part(self, index: Size) -> Fraction {
  claim index < @parts.size and result.value() == @amount_of(@parts[index])

  @step.times(Fraction.whole(@parts[index]))
}

// True if these amounts are just that total, its portions and what's left.
pub spec fn Rounded.is_exact_for(self, division: Division, total: Ratio) -> Bool {
  @parts.size == division.portions.size + 1
    and @amount_of(@steps) == total
    and @amount_of(@parts[@parts.size - 1]) == total.times(division.rest())
    and every at, share in division.shares() { @amount_of(@parts[at]) == total.times(share) }
}

// True if a cook may be shown these amounts for that total, its portions and what's left.
pub spec fn Rounded.is_fair_for(self, division: Division, total: Ratio, unit: Unit) -> Bool {
  @parts.size == division.portions.size + 1
    and is_fair(@amount_of(@steps), total, unit)
    and is_fair(@amount_of(@parts[@parts.size - 1]), total.times(division.rest()), unit)
    and every at, share in division.shares() {
      is_fair(@amount_of(@parts[at]), total.times(share), unit)
    }
}

// Returns top / bottom to the nearest whole number. A half goes up.
pub fn nearest(top: Nat, bottom: Nat) -> Nat {
  require not bottom.is_zero()
  claim 2 * result.value() * bottom.value() <= 2 * top.value() + bottom.value()
  claim 2 * top.value() < 2 * result.value() * bottom.value() + bottom.value()

  found = top.add(top).add(bottom).div_rem(bottom.add(bottom)) else panic("it isn't zero")
  found.quotient
}

// True if `rounded` is less than one away from top / bottom.
spec fn is_within_one(rounded: Int, top: Int, bottom: Int) -> Bool {
  top - bottom < rounded * bottom < top + bottom
}

// Returns each size times top / bottom, as whole numbers. It rounds the running total and not each
// size, so the errors never pile up.
fn apportion(sizes: [Nat], top: Nat, bottom: Nat) -> (List<Nat>, Nat) {
  require not bottom.is_zero()
  claim result.0.size == sizes.size and result.0.sum(n => n.value()) == result.1.value()
  claim is_within_one(result.1.value(), sizes.sum(n => n.value()) * top.value(), bottom.value())
  claim every at, size in sizes {
    is_within_one(result.0[at].value(), size.value() * top.value(), bottom.value())
  }

  var parts = List<Nat>(), exact = Nat.zero(), rounded = Nat.zero()
  for at, size in sizes {
    // Each part is the gap between two rounded running totals, so the parts add up to the last.
    invariant parts.size == at and parts.sum(n => n.value()) == rounded.value()
    invariant exact.value() == sizes[..at].sum(n => n.value()) * top.value()
    invariant 2 * rounded.value() * bottom.value() <= 2 * exact.value() + bottom.value()
    invariant 2 * exact.value() < 2 * rounded.value() * bottom.value() + bottom.value()
    invariant every i in 0..at {
      is_within_one(parts[i].value(), sizes[i].value() * top.value(), bottom.value())
    }

    exact = exact.add(size.mul(top))
    next = nearest(exact, bottom)
    parts.push(next.checked_sub(rounded) else panic("a running total never falls"))
    rounded = next
  }

  (parts, rounded)
}

fn sizes(division: Division) -> List<Nat> { division.portions + [division.left] }

// Rounds to whole steps. `in_steps` is the exact total, counted in them.
fn to_steps(division: Division, in_steps: Fraction, step: Fraction) -> Rounded {
  // The total, and each portion, is less than one step from its exact amount.
  claim result.parts.size == division.portions.size + 1
  claim is_within_one(
    result.steps.value(),
    division.whole.value() * in_steps.top.value(),
    division.whole.value() * in_steps.bottom.value(),
  )
  claim every at, portion in division.portions {
    is_within_one(
      result.parts[at].value(),
      portion.value() * in_steps.top.value(),
      division.whole.value() * in_steps.bottom.value(),
    )
  }

  (parts, steps) = apportion(sizes(division), in_steps.top, division.whole.mul(in_steps.bottom))
  Rounded { step, steps, parts }
}

// Returns the amounts with no rounding at all.
pub fn exactly(division: Division, total: Fraction) -> Rounded {
  claim result.parts == division.portions + [division.left] and result.steps == division.whole
  claim result.step.top.value() * result.steps.value() * total.bottom.value()
    == total.top.value() * result.step.bottom.value()

  claim result.is_exact_for(division, total.value()) by {
    (top, bottom, whole) = (total.top.value(), total.bottom.value(), division.whole.value())
    ratios.parts_of(top, bottom, whole, whole)
    ratios.parts_of(top, bottom, whole, division.left.value())
    prove every at, share in division.shares() {
      result.amount_of(result.parts[at]) == total.value().times(share)
    } by {
      ratios.parts_of(top, bottom, whole, division.portions[at].value())
    }
  }

  step = Fraction.new(total.top, total.bottom.mul(division.whole))
  Rounded { step, steps: division.whole, parts: sizes(division) }
}

// The steps to try, in a family's base unit, with the friendliest first. Each is a top and a
// bottom. For spoons they're a quarter and a third of a cup, a tablespoon, and so on down to an
// eighth of a teaspoon.
fn ladder(unit: Unit) -> List<(u64, u64)> {
  match unit.family {
    :counted if unit.is_rough() => [(1, 1)]
    :counted | :filled if unit.is_finely_divided() => [
      (1, 1),
      (1, 2),
      (1, 3),
      (1, 4),
      (1, 8),
      (1, 6),
      (1, 12),
      (1, 16),
    ]
    :grams | :millilitres => [(1, 1), (1, 2), (1, 4)]
    :spoons => [(60, 1), (80, 1), (15, 1), (15, 2), (5, 1), (5, 2), (5, 4), (5, 8)]
    :ounces => [(1, 1), (1, 2), (1, 4), (1, 8)]
    :counted | :filled => [(1, 1), (1, 2), (1, 3), (1, 4)]
  }
}

// Of a ladder's steps, this many are friendly enough that an exact fit beats a coarser near one.
table friendly_steps(family: Family) -> Size {
  :grams or :millilitres => 1
  :spoons or :ounces     => 3
  :counted or :filled    => 4
}

// Rounds to the friendliest step that keeps every amount close. With `keeps_total`, the total has
// been shown already, and only its portions are rounded.
pub fn for_kitchen(
  division: Division,
  total: Fraction,
  unit: Unit,
  keeps_total: Bool = false,
) -> Rounded {
  claim result.is_fair_for(division, total.value(), unit)
  claim if keeps_total { result.amount_of(result.steps) == total.value() }

  steps = steps_for(unit, total, keeps_total)
  widest = tolerance.widest_for(unit)
  rounded = choose(division, total, steps, friendly_steps(unit.family), widest)
  if keeps_total and rounded.total() != total { panic("each step goes evenly into the total") }

  // It meets one of the three tolerances, and each of those is fair.
  proof {
    met_is_fair(rounded, :exact, division, total.value(), unit)
    met_is_fair(rounded, :usual, division, total.value(), unit)
    met_is_fair(rounded, widest, division, total.value(), unit)
  }

  rounded
}

fn steps_for(unit: Unit, total: Fraction, keeps_total: Bool) -> List<Fraction> {
  ladder(unit).map(((top, bottom)) => {
    step = Fraction.of(top, bottom)
    if keeps_total { step.common_measure(total) } else { step }
  })
}

fn choose(
  division: Division,
  total: Fraction,
  steps: [Fraction],
  friendly_count: Size,
  widest: Tolerance,
) -> Rounded {
  spec is_exact = result.meets(:exact, division, total.value())
  spec is_usual = result.meets(:usual, division, total.value())
  claim is_exact or is_usual or result.meets(widest, division, total.value())

  // Nothing is rounded if a friendly step fits exactly.
  claim every at, step in steps {
    if at < friendly_count and round(division, total, step).meets(:exact, division, total.value()) {
      is_exact
    }
  }

  // If a step keeps every amount within 4%, then none moves further, and no later step is used but
  // for an exact fit.
  claim every at, step in steps {
    if round(division, total, step).meets(:usual, division, total.value()) {
      is_exact or is_usual and steps[..=at].has(result.step)
    }
  }

  if first_fit(division, total, steps.first_items(friendly_count), :exact) is some(rounded) {
    return rounded
  }

  if first_fit(division, total, steps, :usual) is some(rounded) { return rounded }

  // This ends at the latest when the step is 4% of the smallest portion.
  var step = steps[steps.size - 1]
  loop {
    rounded = round(division, total, step)
    if rounded.is_close(widest, division, total) { return rounded }
    step = step.times(Fraction.of(1, 2))
  }
}

fn first_fit(division: Division, total: Fraction, steps: [Fraction], limit: Tolerance) -> Rounded? {
  claim if result is some(rounded) { rounded.meets(limit, division, total.value()) }
  claim every at, step in steps {
    if round(division, total, step).meets(limit, division, total.value()) {
      result is some(rounded) and steps[..=at].has(rounded.step)
    }
  }

  for step in steps {
    rounded = round(division, total, step)
    if rounded.is_close(limit, division, total) { return rounded }
  }

  none
}

fn round(division: Division, total: Fraction, step: Fraction) -> Rounded {
  claim result.step == step and result.parts.size == division.portions.size + 1

  to_steps(division, total.over(step), step)
}

// True if the total, each portion and what's left are all within the limit of their exact amounts.
spec fn Rounded.meets(self, limit: Tolerance, division: Division, total: Ratio) -> Bool {
  opaque
  @parts.size == division.portions.size + 1
    and limit.covers(@amount_of(@steps), total)
    and every at in 0..@parts.size { @part_meets(at, limit, division, total) }
}

spec fn Rounded.part_meets(
  self,
  at: Int,
  limit: Tolerance,
  division: Division,
  total: Ratio,
) -> Bool {
  @parts.get(at) is some(part)
    and limit.covers(@amount_of(part), total.times(division.share_at(at)))
}

fn Rounded.is_close(self, limit: Tolerance, division: Division, total: Fraction) -> Bool {
  require @parts.size == division.portions.size + 1
  claim result == @meets(limit, division, total.value())

  for at, size in sizes(division) {
    proof ratios.product_of(
      total.top.value(),
      total.bottom.value(),
      size.value(),
      division.whole.value(),
    )
    exact = Quotient { top: total.top.mul(size), bottom: total.bottom.mul(division.whole) }
    prove @part_meets(at, limit, division, total.value())
      == limit.covers(@amount_of(@parts[at]), exact.value())
    if not limit.allows(@quotient_of(@parts[at]), exact) { return false }
  }

  limit.allows(@quotient_of(@steps), Quotient { top: total.top, bottom: total.bottom })
}

fn Rounded.quotient_of(self, steps: Nat) -> Quotient {
  claim result.value() == @amount_of(steps) by {
    ratios.product_of(@step.top.value(), @step.bottom.value(), steps.value(), 1)
  }

  Quotient { top: @step.top.mul(steps), bottom: @step.bottom }
}

proof fn met_is_fair(
  rounded: Rounded,
  limit: Tolerance,
  division: Division,
  total: Ratio,
  unit: Unit,
) {
  require if limit is :widest(small) { small.value() == tolerance.small_below(unit) }
  claim if rounded.meets(limit, division, total) { rounded.is_fair_for(division, total, unit) }

  if not rounded.meets(limit, division, total) { return }
  last = rounded.parts.size - 1
  tolerance.covered_is_fair(
    limit,
    unit,
    rounded.amount_of(rounded.parts[last]),
    total.times(division.rest()),
  )
  prove every at, share in division.shares() {
    is_fair(rounded.amount_of(rounded.parts[at]), total.times(share), unit)
  } by {
    tolerance.covered_is_fair(limit, unit, rounded.amount_of(rounded.parts[at]), total.times(share))
  }
}
