// A quantity's total, its portions and what's left, as a cook is shown them.
import ./division { Division }
import ./measure { Measure }
import ./quantity { Quantity, Side }
import ./ratio { Ratio }
import ./rounding { Rounded }
import ./tolerance
import ./units

// `total` gives the units. Each side is rounded by itself, and so adds up by itself. A plain amount
// has no `second`.
pub type Portions { pub readonly total: Quantity, first: Rounded, second: Rounded? }
  claim (@second is none) == (@total is :plain(_))
  claim @total.value(:first) == @first.amount_of(@first.steps)
  claim if @second is some(second) { @total.value(:second) == second.amount_of(second.steps) }

pub spec fn Portions.at(self, side: Side) -> Rounded {
  if side is :second and @second is some(second) { second } else { @first }
}

// True if the quantity is the very part that was rounded together with the others.
pub spec fn Portions.has_part(self, index: Int, part: Quantity) -> Bool {
  part.has_form_of(@total) and every side: Side {
    @at(side).parts.get(index) is some(steps) and part.value(side) == @at(side).amount_of(steps)
  }
}

pub spec fn Portions.is_exact_for(
  self,
  division: Division,
  spread: Division,
  first: Ratio,
  second: Ratio,
) -> Bool {
  @at(:first).is_exact_for(division, first)
    and if @total is :range(_) {
      @at(:second).is_exact_high_end(division, spread, first, second)
    } else {
      @at(:second).is_exact_for(division, second)
    }
}

pub spec fn Portions.is_fair_for(
  self,
  division: Division,
  spread: Division,
  first: Ratio,
  second: Ratio,
  is_egg: Bool,
  is_reserve: Bool,
) -> Bool {
  if @total is not :range(_) {
    return @is_fair_at(:first, division, first, is_egg)
      and @is_fair_at(:second, division, second, is_egg)
  }

  (low, high, unit) = (@at(:first), @at(:second), @total.first().unit)
  if is_egg and unit == units.item {
    rounding.are_fair_egg_ends(low, high, division, spread, first, second, is_reserve)
  } else {
    low.is_fair_for(division, first, unit)
      and high.is_fair_high_end(division, spread, first, second, unit)
      and rounding.are_in_order(low, high, spread)
  }
}

spec fn Portions.is_fair_at(
  self,
  side: Side,
  division: Division,
  total: Ratio,
  is_egg: Bool,
) -> Bool {
  if is_egg and @total.at(side).unit == units.item {
    @at(side).is_fair_for_eggs(division, total)
  } else {
    @at(side).is_fair_for(division, total, @total.at(side).unit)
  }
}

// True if a cook may be shown this side of a total in place of the exact one.
pub spec fn is_fair_total(shown: Quantity, side: Side, exact: Ratio, is_egg: Bool) -> Bool {
  opaque
  (amount, unit) = (shown.value(side), shown.at(side).unit)
  if not is_egg or unit != units.item { return tolerance.is_fair(amount, exact, unit) }
  tolerance.is_fair_for_eggs(amount, exact)
    or shown is :range(_) and side is :first and tolerance.is_raised(amount, exact)
}

fn Portions.new(form: Quantity, take first: Rounded, take second: Rounded?) -> Portions {
  require (second is none) == (form is :plain(_))
  claim result.total.has_form_of(form) and result.first == first and result.second == second

  Portions { total: form.with_amounts(first.total(), second?.total()), first, second }
}

pub fn Portions.part(self, index: Size) -> Quantity {
  claim @has_part(index, result)

  @total.with_amounts(@first.part(index), @second?.part(index))
}

pub fn Portions.left(self) -> Quantity { @part(@first.parts.size - 1) }

// Only a range has a `spread` to share out.
pub fn exactly(division: Division, spread: Division, total: Quantity) -> Portions {
  claim result.total.has_form_of(total)
  claim result.is_exact_for(division, spread, total.value(:first), total.value(:second))

  second: Rounded? = match total {
    :plain(_) => none
    :twin(_, other) => rounding.exactly(division, other.amount)
    :range(range) => rounding.high_end_exactly(division, spread, range)
  }

  Portions.new(total, rounding.exactly(division, total.first().amount), second)
}

// With `is_egg`, a bare count is one of eggs. With `keeps_total`, the total has been shown already,
// and only its portions are rounded.
pub fn for_kitchen(
  division: Division,
  spread: Division,
  total: Quantity,
  is_egg: Bool = false,
  keeps_total: Bool = false,
) -> Portions {
  claim result.total.has_form_of(total)
  claim result.is_fair_for(
    division,
    spread,
    total.value(:first),
    total.value(:second),
    is_egg,
    keeps_total,
  )
  claim if keeps_total {
    every side: Side { result.total.value(side) == total.value(side) }
  } else {
    every side: Side { is_fair_total(result.total, side, total.value(side), is_egg) }
  }

  match total {
    :plain(only) => Portions.new(total, round(division, only, is_egg, keeps_total), none)
    :twin(first, second) => Portions.new(
      total,
      round(division, first, is_egg, keeps_total),
      round(division, second, is_egg, keeps_total),
    )
    :range(range) => {
      (low, high) = if is_egg and range.low.unit == units.item {
        rounding.ends_for_eggs(division, spread, range, keeps_total)
      } else {
        rounding.ends_for_kitchen(division, spread, range, keeps_total)
      }

      Portions.new(total, low, high)
    }
  }
}

fn round(division: Division, total: Measure, is_egg: Bool, keeps_total: Bool) -> Rounded {
  usual = rounding.for_kitchen(division, total.amount, total.unit, keeps_total)
  if not is_egg or total.unit != units.item { return usual }

  rounded = rounding.for_eggs(usual, division, total.amount)
  if keeps_total and rounded.total() != total.amount { panic("it was shown as a count of eggs") }
  rounded
}
