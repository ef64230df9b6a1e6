// Rounds both ends of a divided range of eggs, so that they stay in order.
part of rounding

// True if a cook may be shown these ends for a range of eggs. The low end is raised no further than
// to an egg for each part. A reserve's ends can't move, so its parts may not all be whole.
pub spec fn are_fair_egg_ends(
  low: Rounded,
  high: Rounded,
  division: Division,
  spread: Division,
  least: Ratio,
  most: Ratio,
  is_reserve: Bool,
) -> Bool {
  (start, end) = (low.amount_of(low.steps), high.amount_of(high.steps))
  if not are_in_order(low, high, spread) or not low.keeps_parts_of(division, spread) {
    return false
  }

  if is_reserve { return start == least and end == most }

  may_rise = low.parts.size > 1 and start.top <= low.parts.size and least.top > 0
  low.has_egg_counts()
    and high.has_egg_counts()
    and tolerance.is_fair_for_eggs(end, most)
    and (tolerance.is_fair_for_eggs(start, least) or may_rise and tolerance.is_raised(start, least))
}

pub fn ends_for_eggs(
  division: Division,
  spread: Division,
  total: Range,
  keeps_total: Bool,
) -> (Rounded, Rounded) {
  require total.low.unit == units.item
  claim are_fair_egg_ends(
    result.0,
    result.1,
    division,
    spread,
    total.low.amount.value(),
    total.high.amount.value(),
    keeps_total,
  )

  (least, most) = (total.low.amount, total.high.amount)
  usual = ends_for_kitchen(division, spread, total, keeps_total)
  (low, high) = choose_egg_ends(usual, division, spread, total, keeps_total)
  (start, end) = (low.total(), high.total())
  are_right = if keeps_total {
    start == least and end == most
  } else {
    low.check_egg_counts()
      and high.check_egg_counts()
      and end == egg_total(usual.1.total(), most)
      and (start == egg_total(usual.0.total(), least) or low.check_raised(least))
  }

  if not are_right or not check_order(low, high, spread) or not low.check_parts(division, spread) {
    panic("a range of eggs can always be shared out")
  }

  prove is_fair(usual.0.amount_of(usual.0.steps), least.value(), units.item)
  prove is_fair(usual.1.amount_of(usual.1.steps), most.value(), units.item)
  (low, high)
}

fn Rounded.check_raised(self, exact: Fraction) -> Bool {
  claim if result {
    tolerance.is_raised(@amount_of(@steps), exact.value())
      and @amount_of(@steps).top <= @parts.size
      and @parts.size > 1
      and exact.value().top > 0
  }

  count = @total()
  count.is_whole()
    and exact.is_below(count)
    and count.top.compare(Nat.from_u64(u64(@parts.size))) <= 0
    and @parts.size > 1
    and not exact.is_zero()
}

// Each end is rounded by itself, if they come out in order. `usual` is how a range of anything else
// would be rounded.
fn choose_egg_ends(
  usual: (Rounded, Rounded),
  division: Division,
  spread: Division,
  total: Range,
  keeps_total: Bool,
) -> (Rounded, Rounded) {
  (least, most) = (total.low.amount, total.high.amount)
  if keeps_total and not (is_egg_count(least) and is_egg_count(most)) { return usual }

  of_high = divide_high_end(division, spread, total)
  (low, high) = (for_eggs(usual.0, division, least), for_eggs(usual.1, of_high, most))
  if check_order(low, high, spread) { return (low, high) }

  // Whole eggs can only be added to whole parts, so the low end needs an egg for each.
  exact = exact_parts(division, least)
  needed = Fraction.of(u64(exact.count(part => not part.is_zero())))
  var start = low.total()
  if start.is_below(needed) {
    shown = Range {
      low: Measure { ..total.low, amount: start },
      high: Measure { ..total.high, amount: high.total() },
    }

    ends = ends_for_kitchen(division, spread, shown, keeps_total: true)
    if keeps_total or ends.0.check_egg_counts() and ends.1.check_egg_counts() { return ends }
    if not needed.is_below(high.total()) { return (high, high) }
    start = needed
  }

  lows = fit(exact.map(part => Wanted.part_of(start.top, part)), start.top)
  highs = raise(lows, exact_parts(of_high, most), spread, high.total().top)
  (Rounded.of(lows.map(Fraction.whole)), Rounded.of(highs.map(Fraction.whole)))
}

// Adds whole eggs to the parts that have some of the spread, until they come to `eggs`.
fn raise(lows: [Nat], exact: [Fraction], spread: Division, eggs: Nat) -> List<Nat> {
  var wanted = List<Wanted>()
  for at, size in sizes(spread) {
    wanted.push(
      if size.is_zero() {
        Wanted.just(lows[at])
      } else {
        Wanted { exact: exact[at], least: lows[at], most: eggs }
      }
    )
  }

  fit(wanted, eggs)
}
