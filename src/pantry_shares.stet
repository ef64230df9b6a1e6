// How much of a batch a portion asks for, and what that leaves.
part of pantry

// Returns the total in just the measures that its portions are shown in.
pub fn Batch.divided(self) -> Quantity {
  if @settled is some(side) { :plain(@total.at(side)) } else { @total }
}

// Returns the measure that a portion in this unit is taken from.
fn Batch.measure_for(self, unit: Unit) -> read Measure? {
  found = @total.at(try (@settled else @total.side_for(unit)))
  if unit.converts_to(found.unit) { found } else { none }
}

fn Batch.has_spread_left(self) -> Bool {
  @total is :range(range)
    and range.low.amount.is_below(range.high.amount)
    and not @spread.left.is_zero()
}

pub fn Batch.is_used_up(self) -> Bool {
  claim result == not @has_some_left()

  @division.left.is_zero() and not @has_spread_left()
}

// For a range, it's the share of the low end, unless nothing is left of that.
pub fn Batch.share_left(self) -> Fraction {
  if @division.left.is_zero() and @total is :range(range) {
    range.spread().times(@spread.share_left()).over(range.high.amount)
  } else {
    @division.share_left()
  }
}

fn Batch.portion(self, index: Size) -> Quantity {
  claim index < @division.portions.size and result.has_form_of(@total)
  claim every side: Side { result.value(side) == @part_of(@total, side, index) }

  share = @division.share_of(index)
  :range(range) = @total else return @total.times(share)
  low = range.low.amount.times(share)
  @total.with_amounts(low, low.plus(range.spread().times(@spread.share_of(index))))
}

// Returns false, and takes nothing, if that's more of a range's spread than remains.
fn Batch.take_shares(edit self, at: Size, share: Fraction, of_spread: Fraction) -> Bool {
  spec before = old self
  claim result == not (@total is :range(_) and before.spread.rest().is_below(of_spread.value()))
  claim if result {
    self == Batch { ..before, division: @division, spread: @spread, takers: @takers }
      and @takers == before.takers + [at]
      and @division.shares() == before.division.shares() + [share.value()]
      and if @total is :range(_) {
        @spread.shares() == before.spread.shares() + [of_spread.value()]
      }
  } else {
    self == before
  }

  if @total is :range(_) and not @spread.take_share(of_spread) { return false }
  if not @division.take_share(share) { panic("the share is no more than remains") }
  @takers.push(at)
  true
}

// Returns the amount that was measured out, even if the batch is only a reserved part of it. For a
// mixture, it's the amount that went in.
fn first_total(batches: [Batch], batch: Size) -> read Quantity {
  claim if batches.get(batch) is some(from) and from.source is not :reserved(_) {
    result == from.total
  }

  var at = batch
  while batches[at].source is :reserved(parent)
      and batches[parent.batch].mixture == batches[at].mixture {
    at = parent.batch
  }

  batches[at].total
}

// Returns the share of the batch that a portion asks for.
fn share_wanted(batches: [Batch], batch: Size, portion: Portion) -> Fraction {
  spec from = batches[batch]
  claim batch < batches.size
  claim if fails problem {
    match problem {
      :wrong_unit(_) => portion is :measured(amount) and not from.converts_to(amount.unit)
      :none_at_low_end(..) => from.has_empty_side() and portion is :measured(_) | :of_total(_)
      else => false
    }
  }

  claim if succeeds { from.is_share_for(result.value(), portion) }

  Batch { total, division, .. } = batches[batch]
  match portion {
    :of_total(share) => {
      // If even the whole has nothing at its low end, only the high ends can give the share.
      whole = first_total(batches, batch)
      has_low_end = not whole.first().amount.is_zero() or not total.first().amount.is_zero()
      side = if has_low_end { Side.first } else { Side.second }
      amount = total.at(side).amount
      wanted = share_of(share.times(whole.at(side).amount), amount, batch)
      proof ratios.over_undoes_times(
        share.top.value(),
        share.bottom.value(),
        amount.top.value(),
        amount.bottom.value(),
      )
      wanted
    }
    :of_reserved(share) => share
    :of_rest(share) => share.times(division.share_left())
    :measured(wanted) => {
      whole = batches[batch].measure_for(wanted.unit) else fail Problem.wrong_unit(batch)
      share_of(wanted.amount, whole.amount, batch)
    }
  }
}

fn share_of(wanted: Fraction, total: Fraction, batch: Size) -> Fraction {
  if total.is_zero() { fail Problem.none_at_low_end(batch, wanted) }
  wanted.over(total)
}

// Returns the share of a range's spread that a portion asks for. It's none if the portion is a
// range and the batch is a measured part, which has no spread.
fn spread_wanted(batches: [Batch], batch: Size, portion: Portion) -> Fraction? {
  claim if result is some(share) {
    batches[batch].is_spread_for(share.value(), portion)
  } else {
    batches[batch].total is :range(_) and portion is :of_total(_)
  }

  :range(range) = batches[batch].total else return Fraction.of(0)
  match portion {
    :of_total(share) if batches[batch].source is :reserved(_) => {
      :range(whole) = first_total(batches, batch) else panic("a range is a part of a range")
      wanted = share.times(whole.spread())
      if wanted.is_zero() { return wanted }
      if range.spread().is_zero() { none } else { wanted.over(range.spread()) }
    }
    :of_total(share) | :of_reserved(share) => share
    :of_rest(share) => share.times(batches[batch].spread.share_left())
    :measured(_) => Fraction.of(0)
  }
}

fn Batch.amount_left(self, unit: Unit) -> Fraction? {
  (try @measure_for(unit)).amount.times(@division.share_left())
}

// An amount that's never divided is used whole, where it's measured.
fn Batch.is_part_used(self) -> Bool { not @takers.is_empty() and not @is_used_up() }
