// The amounts to show for a number of servings. They're always worked out from the recipe as it's
// written, and never from amounts that were rounded before.
import ./division { Division }
import ./egg_names
import ./fraction { Fraction }
import ./marks { Mark }
import ./pantry { Batch, Pantry, PortionId }
import ./portions { Portions }
import ./quantity { Quantity, Side }
import ./ratio as ratios { Ratio, ratio }
import ./recipe { Recipe, Servings }
import ./rounding
import ./tolerance { is_fair }
import ./units

// A twin's `total` has both measures, even if its portions are settled on one.
data Shown { total: Quantity, portions: Portions }

// `factor` is none if the recipe isn't scaled. `batches` matches the pantry's, and `eggs` says
// which of its ingredients are eggs.
pub type Amounts { pub readonly factor: Fraction?, batches: List<Shown>, eggs: List<Bool> }

// Returns true if a bare count of this ingredient is one of eggs.
pub fn Amounts.is_egg(self, ingredient: Size) -> Bool { @eggs.get(ingredient) == true }

// The same, for a mark that was refused. "The whites" may be short for the egg whites.
pub fn Amounts.names_egg(self, mark: Mark, pantry: Pantry) -> Bool {
  if pantry.ingredient_named(mark.name) is some(found) {
    @is_egg(found)
  } else {
    egg_names.counts_eggs(mark.name)
  }
}

// The servings that are wanted over those that are written, or none if the recipe isn't scaled.
pub spec fn ratio_of(recipe: Recipe, servings: Servings?) -> Ratio? {
  written = (try recipe.yield).count
  wanted = try servings
  if wanted == written { none } else { ratio(wanted, written) }
}

pub spec fn Amounts.times(self) -> Ratio? { (try @factor).value() }

pub spec fn Amounts.shown_total(self, batch: Int) -> Quantity? { (try @batches.get(batch)).total }

pub spec fn Amounts.shows_portion(self, id: PortionId, shown: Quantity) -> Bool {
  @batches.get(id.batch) is some(batch) and batch.portions.has_part(id.index, shown)
}

// True if `shown[at]` has the right amounts for this batch. They're exact if `times` is none, and
// otherwise are fair for the written amount times that. A reserved portion is the same as where
// it was set aside, and its own portions are fair for that.
spec fn is_right(shown: [Shown], at: Int, batch: Batch, times: Ratio?, eggs: [Bool]) -> Bool {
  found = shown.get(at) else return false
  rounded = found.portions
  is_egg = eggs.get(batch.ingredient) == true
  (total, written) = (rounded.total, batch.divided())
  (first, second) = (written.value(:first), written.value(:second))
  if not total.has_form_of(written) or not found.has_total_for(batch, times, is_egg) {
    return false
  }

  scale = times else return rounded.is_exact_for(batch.division, batch.spread, first, second)
  :reserved(parent) = batch.source else return rounded.is_fair_for(
    batch.division,
    batch.spread,
    first.times(scale),
    second.times(scale),
    is_egg,
    is_reserve: false,
  )
  shown.get(parent.batch) is some(whole)
    and whole.portions.has_part(parent.index, total)
    and rounded.is_fair_for(
      batch.division,
      batch.spread,
      total.value(:first),
      total.value(:second),
      is_egg,
      is_reserve: true,
    )
}

// True if the total is scaled in each measure, and is the one that the portions add up to.
spec fn Shown.has_total_for(self, batch: Batch, times: Ratio?, is_egg: Bool) -> Bool {
  (batch.source is :reserved(_) or stands_for(@total, batch.total, times, is_egg))
    and if batch.settled is some(side) {
      @portions.total is :plain(sum) and sum == @total.at(side)
    } else {
      @portions.total == @total
    }
}

pub spec fn Amounts.are_right_for(self, pantry: Pantry) -> Bool {
  @batches.size == pantry.batches.size
    and every at, batch in pantry.batches { is_right(@batches, at, batch, @times(), @eggs) }
}

// True if a cook may be shown this side for the written amount, when the recipe is scaled by
// `times`.
spec fn side_stands_for(
  shown: Quantity,
  side: Side,
  written: Ratio,
  times: Ratio?,
  is_egg: Bool,
) -> Bool {
  scale = times else return shown.value(side) == written
  portions.is_fair_total(shown, side, written.times(scale), is_egg)
}

// The same, for a portion. One of a range of eggs may be left with nothing at its high end.
pub spec fn side_stands_for_part(
  shown: Quantity,
  side: Side,
  written: Ratio,
  times: Ratio?,
  is_egg: Bool,
) -> Bool {
  (amount, unit) = (shown.value(side), shown.at(side).unit)
  scale = times else return amount == written
  if not is_egg or unit != units.item { return is_fair(amount, written.times(scale), unit) }
  if shown is :range(_) and side is :second { return tolerance.is_egg_count(amount) }
  tolerance.is_fair_part_of_eggs(amount, written.times(scale))
}

// True if both sides are scaled by that same ratio.
pub spec fn stands_for(shown: Quantity, written: Quantity, times: Ratio?, is_egg: Bool) -> Bool {
  shown.has_form_of(written) and every side: Side {
    side_stands_for(shown, side, written.value(side), times, is_egg)
  }
}

// The same, for one of a batch's portions.
pub spec fn stands_for_portion(
  shown: Quantity,
  batch: Batch,
  index: Int,
  amounts: Amounts,
) -> Bool {
  shown.has_form_of(batch.divided()) and every side: Side {
    side_stands_for_part(
      shown,
      side,
      batch.part_of(batch.divided(), side, index),
      amounts.times(),
      amounts.is_egg(batch.ingredient),
    )
  }
}

pub fn Amounts.new(recipe: Recipe, pantry: Pantry, servings: Servings?) -> Amounts {
  claim (result.factor is none)
    == (recipe.yield is none or servings is none or servings == recipe.yield?.count)

  // Every total, portion and leftover is the written one times the ratio of the servings, within
  // the limits of rounding.
  claim result.times() == ratio_of(recipe, servings)
  claim result.are_right_for(pantry)

  // Only an ingredient that's named as eggs is rounded as eggs are.
  claim every at, ingredient in pantry.ingredients {
    recipe.marks.get(ingredient.mark) is some(placed)
      and result.is_egg(at) == egg_names.counts_eggs(placed.mark.name)
  }

  factor: Fraction? = if recipe.yield is some(written)
      and servings is some(wanted)
      and wanted != written.count {
    Fraction.of(u64(wanted), u64(written.count))
  } else {
    none
  }

  eggs = pantry.ingredients.map(
    ingredient => egg_names.counts_eggs(recipe.marks[ingredient.mark].mark.name)
  )
  var batches = List<Shown>()
  for at, batch in pantry.batches {
    invariant batches.size == at
    invariant every i in 0..at {
      is_right(batches, i, pantry.batches[i], ratio_of(recipe, servings), eggs)
    }

    is_egg = eggs[batch.ingredient]
    rounded = match (factor, batch.source) {
      (none, _) => portions.exactly(batch.division, batch.spread, batch.divided())
      (some(_), :reserved(parent)) => {
        shown = batches[parent.batch].portions.part(parent.index)
        portions.for_kitchen(batch.division, batch.spread, shown, is_egg, keeps_total: true)
      }
      (some(times), _) =>
        portions.for_kitchen(batch.division, batch.spread, batch.divided().times(times), is_egg)
    }

    prove batch.source is :reserved(_)
      or stands_for(rounded.total, batch.divided(), factor?.value(), is_egg)
    batches.push(Shown {
      total: with_other_measure(rounded.total, batch, factor, is_egg),
      portions: rounded,
    })

    prove batches[at].portions.total.has_form_of(batch.divided())
  }

  Amounts { factor, batches, eggs }
}

// The measure that a twin isn't settled on is never divided, so it's rounded as a whole.
fn with_other_measure(shown: Quantity, batch: Batch, factor: Fraction?, is_egg: Bool) -> Quantity {
  claim if batch.settled is some(side) { result.at(side) == shown.first() } else { result == shown }
  claim if stands_for(shown, batch.divided(), factor?.value(), is_egg)
      and (batch.settled is none or batch.total is :twin(..)) {
    stands_for(result, batch.total, factor?.value(), is_egg)
  }

  side = batch.settled else return shown
  both = scale_by(batch.total, factor, is_egg)
  match side {
    :first => :twin(shown.first(), both.at(:second))
    :second => :twin(both.first(), shown.first())
  }
}

pub fn Amounts.total(self, batch: Size) -> Quantity {
  claim result == @shown_total(batch)

  @batches[batch].total
}

// Returns the total in just the measures that its portions are shown in.
pub fn Amounts.divided(self, batch: Size) -> Quantity { @batches[batch].portions.total }

pub fn Amounts.portion(self, id: PortionId) -> Quantity {
  claim @shows_portion(id, result)

  @batches[id.batch].portions.part(id.index)
}

pub fn Amounts.left(self, batch: Size) -> Quantity { @batches[batch].portions.left() }

// Scales an amount that isn't part of any batch, such as a portion that was refused.
pub fn Amounts.scale(self, written: Quantity, is_egg: Bool) -> Quantity {
  claim stands_for(result, written, @times(), is_egg)

  scale_by(written, @factor, is_egg)
}

fn scale_by(written: Quantity, factor: Fraction?, is_egg: Bool) -> Quantity {
  claim stands_for(result, written, factor?.value(), is_egg)

  times = factor else return written
  portions.for_kitchen(Division.new(), Division.new(), written.times(times), is_egg).total
}

pub proof fn portion_is_scaled(amounts: Amounts, pantry: Pantry, id: PortionId, shown: Quantity) {
  require amounts.are_right_for(pantry), amounts.shows_portion(id, shown)
  claim if pantry.batches.get(id.batch) is some(batch) and id.index < batch.takers.size {
    shown.has_form_of(batch.divided())
      and (batch.source is :reserved(_) or stands_for_portion(shown, batch, id.index, amounts))
  }

  batch = pantry.batches.get(id.batch) else return
  if id.index >= batch.takers.size { return }
  prove is_right(amounts.batches, id.batch, batch, amounts.times(), amounts.eggs)
  if batch.source is :reserved(_) { return }

  total = batch.divided()
  (first, second) = (total.value(:first), total.value(:second))
  (share, of_spread) = (batch.division.shares()[id.index], batch.spread.share_at(id.index))
  if amounts.times() is some(times) {
    ratios.times_in_any_order(first, times, share)
    ratios.times_in_any_order(second, times, share)
    if total is :range(_) {
      rounding.high_end_is_scaled(first, second, share, of_spread, times)
    }
  }

  is_egg = amounts.is_egg(batch.ingredient)
  if amounts.times() is some(times) {
    sum = amounts.batches[id.batch].portions.total
    tolerance.fair_eggs_are_harmless(sum.value(:first), first.times(times))
    tolerance.fair_eggs_are_harmless(sum.value(:second), second.times(times))
  }

  prove side_stands_for_part(
    shown,
    :first,
    batch.part_of(total, :first, id.index),
    amounts.times(),
    is_egg,
  )
  prove side_stands_for_part(
    shown,
    :second,
    batch.part_of(total, :second, id.index),
    amounts.times(),
    is_egg,
  )
}
