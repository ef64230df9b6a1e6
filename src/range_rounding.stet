// Rounds both ends of a divided range. `division` shares out its low end, and `spread` shares out
// what the high end has beyond that. So a measured portion has none of the spread.
part of rounding

// The exact high end of the part that has these shares of the low end and of the spread.
pub spec fn high_end(low: Ratio, high: Ratio, of_low: Ratio, of_spread: Ratio) -> Ratio {
  low.times(of_low).plus(high.minus(low).times(of_spread))
}

pub proof fn high_end_is_scaled(
  low: Ratio,
  high: Ratio,
  of_low: Ratio,
  of_spread: Ratio,
  scale: Ratio,
) {
  require not high.is_below(low)
  claim high_end(low.times(scale), high.times(scale), of_low, of_spread)
    == high_end(low, high, of_low, of_spread).times(scale)

  // The scale comes out of the spread, then out of each share, and then out of their sum.
  ratios.difference_is_scaled(high, low, scale)
  ratios.times_in_any_order(low, scale, of_low)
  ratios.times_in_any_order(high.minus(low), scale, of_spread)
  ratios.sum_is_scaled(low.times(of_low), high.minus(low).times(of_spread), scale)
}

// The high end of the portion at `at`, or of what's left if that's past the last portion.
pub spec fn high_end_at(
  at: Int,
  division: Division,
  spread: Division,
  low: Ratio,
  high: Ratio,
) -> Ratio {
  high_end(low, high, division.share_at(at), spread.share_at(at))
}

// True if `combined` gives each portion, and what's left, its high end.
spec fn shares_high_end(
  combined: Division,
  division: Division,
  spread: Division,
  low: Ratio,
  high: Ratio,
) -> Bool {
  combined.portions.size == division.portions.size and every at in 0..=division.portions.size {
    high.times(combined.share_at(at)) == high_end_at(at, division, spread, low, high)
  }
}

pub spec fn Rounded.is_exact_high_end(
  self,
  division: Division,
  spread: Division,
  low: Ratio,
  high: Ratio,
) -> Bool {
  @parts.size == division.portions.size + 1
    and @amount_of(@steps) == high
    and every at, part in @parts {
      @amount_of(part) == high_end_at(at, division, spread, low, high)
    }
}

pub spec fn Rounded.is_fair_high_end(
  self,
  division: Division,
  spread: Division,
  low: Ratio,
  high: Ratio,
  unit: Unit,
) -> Bool {
  @parts.size == division.portions.size + 1
    and is_fair(@amount_of(@steps), high, unit)
    and every at, part in @parts {
      is_fair(@amount_of(part), high_end_at(at, division, spread, low, high), unit)
    }
}

// True if nothing runs backwards, and a part with none of the spread has just one size.
pub spec fn are_in_order(low: Rounded, high: Rounded, spread: Division) -> Bool {
  low.parts.size == high.parts.size
    and not high.amount_of(high.steps).is_below(low.amount_of(low.steps))
    and every at, part in low.parts {
      (least, most) = (low.amount_of(part), high.amount_of(high.parts[at]))
      not most.is_below(least) and if spread.share_at(at).top == 0 { least == most }
    }
}

fn check_order(low: Rounded, high: Rounded, spread: Division) -> Bool {
  require low.parts.size == spread.portions.size + 1, high.parts.size == low.parts.size
  claim if result { are_in_order(low, high, spread) }

  for at, size in sizes(spread) {
    (least, most) = (low.part(at), high.part(at))
    prove (spread.share_at(at).top == 0) == (size.value() == 0)
    if most.is_below(least) or size.is_zero() and least != most { return false }
  }

  not high.total().is_below(low.total())
}

fn divide_high_end(division: Division, spread: Division, total: Range) -> Division {
  claim shares_high_end(
    result,
    division,
    spread,
    total.low.amount.value(),
    total.high.amount.value(),
  )

  (low, high) = (total.low.amount, total.high.amount)
  proof ratios.plus_undoes_minus(
    high.top.value(),
    high.bottom.value(),
    low.top.value(),
    low.bottom.value(),
  )
  division.combined(low, spread, high.distance(low))
}

pub fn high_end_exactly(division: Division, spread: Division, total: Range) -> Rounded {
  claim result.is_exact_high_end(
    division,
    spread,
    total.low.amount.value(),
    total.high.amount.value(),
  )

  exactly(divide_high_end(division, spread, total), total.high.amount)
}

// Rounds each end as a plain amount is. But 10¼ is kept where 10.3 becomes 10, and a measured
// portion may come out differently at each end. Then both are rounded to the same step.
pub fn ends_for_kitchen(
  division: Division,
  spread: Division,
  total: Range,
  keeps_total: Bool,
) -> (Rounded, Rounded) {
  spec least = total.low.amount.value()
  spec most = total.high.amount.value()
  claim result.0.is_fair_for(division, least, total.low.unit)
  claim result.1.is_fair_high_end(division, spread, least, most, total.low.unit)
  claim are_in_order(result.0, result.1, spread)
  claim if keeps_total {
    result.0.amount_of(result.0.steps) == least and result.1.amount_of(result.1.steps) == most
  }

  of_high = divide_high_end(division, spread, total)
  low = for_kitchen(division, total.low.amount, total.low.unit, keeps_total)
  high = for_kitchen(of_high, total.high.amount, total.low.unit, keeps_total)
  if check_order(low, high, spread) { return (low, high) }

  ends = choose_together(division, spread, of_high, total, keeps_total)
  if not check_order(ends.0, ends.1, spread) { panic("the high end only adds to the low one") }
  if keeps_total and (ends.0.total(), ends.1.total()) != (total.low.amount, total.high.amount) {
    panic("each step goes evenly into both ends")
  }

  ends
}

// Tries the same steps and limits as `choose`, but for an exact fit, which is never out of order.
fn choose_together(
  division: Division,
  spread: Division,
  of_high: Division,
  total: Range,
  keeps_total: Bool,
) -> (Rounded, Rounded) {
  claim result.0.is_fair_for(division, total.low.amount.value(), total.low.unit)
  claim result.1.is_fair_for(of_high, total.high.amount.value(), total.low.unit)

  (least, most, unit) = (total.low.amount, total.high.amount, total.low.unit)
  steps = steps_for(unit, least.common_measure(most), keeps_total)
  var step = copy steps[0], tries: Size = 0
  loop {
    limit = if tries < steps.size { Tolerance.usual } else { tolerance.widest_for(unit) }
    low = round(division, least, step)
    high = low.raised_to(most, spread)
    if low.is_close(limit, division, least) and high.is_close(limit, of_high, most) {
      // Both ends meet the same tolerance, and so both are fair.
      proof {
        met_is_fair(low, limit, division, least.value(), unit)
        met_is_fair(high, limit, of_high, most.value(), unit)
      }

      return (low, high)
    }

    tries += 1
    step = if tries > steps.size {
      step.times(Fraction.of(1, 2))
    } else {
      steps.get(tries) else step
    }
  }
}

// Adds the steps that bring the total nearest to `high`, and shares them out as the spread is.
fn Rounded.raised_to(self, high: Fraction, spread: Division) -> Rounded {
  in_steps = high.over(@step)
  extra = nearest(in_steps.top, in_steps.bottom).checked_sub(@steps) else panic("it's no lower")
  (added, sum) = apportion(sizes(spread), extra, spread.whole)
  Rounded { step: @step, steps: @steps.add(sum), parts: division.each_plus(@parts, added) }
}
