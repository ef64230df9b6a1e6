// The amounts to show for a number of servings. They're always worked out from the recipe as it's
// written, and never from amounts that were rounded before.
import ./division { Division }
import ./fraction { Fraction }
import ./measure { Measure }
import ./pantry { Batch, Pantry, PortionId }
import ./ratio as ratios { Ratio, ratio }
import ./recipe { Recipe, Servings }
import ./rounding { Rounded }
import ./tolerance { is_fair }
import ./units { Unit }

// `factor` is none if the recipe isn't scaled. `batches` matches the pantry's.
pub type Amounts { pub readonly factor: Fraction?, batches: List<(Rounded, Unit)> }

// The servings that are wanted over those that are written, or none if the recipe isn't scaled.
pub spec fn ratio_of(recipe: Recipe, servings: Servings?) -> Ratio? {
  written = (try recipe.yield).count
  wanted = try servings
  if wanted == written { none } else { ratio(wanted, written) }
}

pub spec fn Amounts.times(self) -> Ratio? { (try @factor).value() }

pub spec fn Amounts.shown_total(self, batch: Int) -> Ratio? { shown_total(@batches, batch) }

pub spec fn Amounts.shown_portion(self, id: PortionId) -> Ratio? { shown_portion(@batches, id) }

pub spec fn Amounts.unit_of(self, batch: Int) -> Unit? { (try @batches.get(batch)).1 }

spec fn shown_total(batches: [(Rounded, Unit)], batch: Int) -> Ratio? {
  rounded = (try batches.get(batch)).0
  rounded.amount_of(rounded.steps)
}

spec fn shown_portion(batches: [(Rounded, Unit)], id: PortionId) -> Ratio? {
  rounded = (try batches.get(id.batch)).0
  rounded.amount_of(try rounded.parts.get(id.index))
}

// True if `shown[at]` has the right amounts for this batch. They're exact if `times` is none, and
// otherwise are fair for the written amount times that. A reserved portion is the same as where
// it was set aside, and its own portions are fair for that.
spec fn is_right(shown: [(Rounded, Unit)], at: Int, batch: Batch, times: Ratio?) -> Bool {
  (rounded, unit) = shown.get(at) else return false
  written = batch.total.amount.value()
  if unit != batch.total.unit { return false }

  scale = times else return rounded.is_exact_for(batch.division, written)
  :reserved(parent) =
    batch.source else return rounded.is_fair_for(batch.division, written.times(scale), unit)
  shown_portion(shown, parent) is some(reserved)
    and shown_total(shown, at) == reserved
    and rounded.is_fair_for(batch.division, reserved, unit)
}

pub spec fn Amounts.are_right_for(self, pantry: Pantry) -> Bool {
  @batches.size == pantry.batches.size
    and every at, batch in pantry.batches { is_right(@batches, at, batch, @times()) }
}

// True if a cook may be shown this for the written amount, when the recipe is scaled by `times`.
pub spec fn stands_for(shown: Measure, written: Ratio, times: Ratio?, unit: Unit) -> Bool {
  scale = times else return shown.amount.value() == written
  is_fair(shown.amount.value(), written.times(scale), unit)
}

pub fn Amounts.new(recipe: Recipe, pantry: Pantry, servings: Servings?) -> Amounts {
  claim (result.factor is none)
    == (recipe.yield is none or servings is none or servings == recipe.yield?.count)

  // Every total, portion and leftover is the written one times the ratio of the servings, within
  // the limits of rounding.
  claim result.times() == ratio_of(recipe, servings)
  claim result.are_right_for(pantry)

  factor: Fraction? = if recipe.yield is some(written)
      and servings is some(wanted)
      and wanted != written.count {
    Fraction.of(u64(wanted), u64(written.count))
  } else {
    none
  }

  var batches = List<(Rounded, Unit)>()
  for at, batch in pantry.batches {
    invariant batches.size == at
    invariant every i in 0..at {
      is_right(batches, i, pantry.batches[i], ratio_of(recipe, servings))
    }

    Measure { amount, unit } = batch.total
    rounded = match (factor, batch.source) {
      (none, _) => rounding.exactly(batch.division, amount)
      (some(_), :reserved(parent)) => {
        shown = batches[parent.batch].0.part(parent.index)
        rounding.for_kitchen(batch.division, shown, unit, keeps_total: true)
      }
      (some(times), _) => rounding.for_kitchen(batch.division, amount.times(times), unit)
    }

    batches.push((rounded, unit))
  }

  Amounts { factor, batches }
}

pub fn Amounts.total(self, batch: Size) -> Measure {
  claim result.amount.value() == @shown_total(batch) and result.unit == @unit_of(batch)

  Measure { amount: @batches[batch].0.total(), unit: @batches[batch].1 }
}

pub fn Amounts.portion(self, id: PortionId) -> Measure {
  claim result.amount.value() == @shown_portion(id) and result.unit == @unit_of(id.batch)

  Measure { amount: @batches[id.batch].0.part(id.index), unit: @batches[id.batch].1 }
}

pub fn Amounts.left(self, batch: Size) -> Measure {
  Measure { amount: @batches[batch].0.left(), unit: @batches[batch].1 }
}

// Scales an amount that isn't part of any batch, such as a portion that was refused.
pub fn Amounts.scale(self, written: Measure) -> Measure {
  claim result.unit == written.unit
  claim stands_for(result, written.amount.value(), @times(), written.unit)

  times = @factor else return written
  rounded = rounding.for_kitchen(Division.new(), written.amount.times(times), written.unit)
  Measure { ..written, amount: rounded.total() }
}

pub proof fn portion_is_scaled(amounts: Amounts, pantry: Pantry, id: PortionId, shown: Measure) {
  require amounts.are_right_for(pantry), shown.amount.value() == amounts.shown_portion(id)
  claim if pantry.batches.get(id.batch) is some(batch)
      and batch.source is not :reserved(_)
      and batch.division.shares().get(id.index) is some(share) {
    stands_for(shown, batch.total.amount.value().times(share), amounts.times(), batch.total.unit)
  }

  if pantry.batches.get(id.batch) is some(batch)
      and batch.division.shares().get(id.index) is some(share)
      and amounts.times() is some(times) {
    ratios.times_in_any_order(batch.total.amount.value(), times, share)
  }
}
