// The amounts to show for a number of servings. They're always worked out from the recipe as it's
// written, and never from amounts that were rounded before.
import ./division { Division }
import ./fraction { Fraction }
import ./measure { Measure }
import ./pantry { Pantry, PortionId }
import ./recipe { Recipe, Servings }
import ./rounding { Rounded }
import ./units { Unit }

// `factor` is none if the recipe isn't scaled. `batches` matches the pantry's.
pub type Amounts { pub readonly factor: Fraction?, batches: List<(Rounded, Unit)> }

pub fn Amounts.new(recipe: Recipe, pantry: Pantry, servings: Servings?) -> Amounts {
  claim (result.factor is none)
    == (recipe.yield is none or servings is none or servings == recipe.yield?.count)

  factor: Fraction? = if recipe.yield is some(written)
      and servings is some(wanted)
      and wanted != written.count {
    Fraction.of(u64(wanted), u64(written.count))
  } else {
    none
  }

  var batches = List<(Rounded, Unit)>()
  for batch in pantry.batches {
    Measure { amount, unit } = batch.total
    rounded = match (factor, batch.source) {
      (none, _) => rounding.exactly(batch.division, amount)
      (some(_), :reserved(parent)) => {
        shown = batches[parent.batch].0.part(parent.index)
        rounding.for_kitchen(batch.division, shown, unit, keeps_total: true)
      }
      (some(times), _) => rounding.for_kitchen(batch.division, amount.times(times), unit)
    }

    batches.push((rounded, unit))
  }

  Amounts { factor, batches }
}

pub fn Amounts.total(self, batch: Size) -> Measure {
  Measure { amount: @batches[batch].0.total(), unit: @batches[batch].1 }
}

pub fn Amounts.portion(self, id: PortionId) -> Measure {
  Measure { amount: @batches[id.batch].0.part(id.index), unit: @batches[id.batch].1 }
}

pub fn Amounts.left(self, batch: Size) -> Measure {
  Measure { amount: @batches[batch].0.left(), unit: @batches[batch].1 }
}

// Scales an amount that isn't part of any batch, such as a portion that was refused.
pub fn Amounts.scale(self, written: Measure) -> Measure {
  times = @factor else return written
  rounded = rounding.for_kitchen(Division.new(), written.amount.times(times), written.unit)
  Measure { ..written, amount: rounded.total() }
}
