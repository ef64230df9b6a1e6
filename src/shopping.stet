// The list of ingredients, with how each one is shared among the steps.
import ./amounts { Amounts }
import ./measure { Measure }
import ./numbers
import ./pantry { Ingredient, Pantry, PortionId }
import ./recipe { Recipe }

// `step` counts from 0, and is none for what's left over.
pub data Part { amount: Text, step: Size?, is_set_aside: Bool = false }

// `amount` is empty for an ingredient that's never measured. `parts` is empty if it's all used in
// one place.
pub data Item { amount: Text, name: Text, is_bought: Bool, parts: List<Part> }

pub fn Item.text(self) -> Text { "{@amount} {@name}".trim_start() }

pub fn Part.place(self) -> Text {
  step = @step else return "left over"
  if @is_set_aside { "aside in step {step + 1}" } else { "in step {step + 1}" }
}

// Returns an item for each ingredient, in the order of their first use.
pub fn list(recipe: Recipe, pantry: Pantry, amounts: Amounts) -> List<Item> {
  pantry.ingredients.map(ingredient => item(ingredient, recipe, pantry, amounts))
}

fn item(ingredient: Ingredient, recipe: Recipe, pantry: Pantry, amounts: Amounts) -> Item {
  is_bought = ingredient.is_bought
  batches =
    ingredient.batches.filter(batch => not is_bought or pantry.batches[batch].source is :bought)
  first = recipe.marks[ingredient.mark].mark
  if batches.is_empty() {
    return Item { amount: "", name: first.name, is_bought, parts: [] }
  }

  totals = add_up(batches.map(batch => amounts.total(batch)))
  mark = recipe.marks[pantry.batches[batches[0]].mark].mark
  is_as_written =
    amounts.factor is none and batches.size == 1 and numbers.starts_number(mark.written_quantity())
  amount = if is_as_written {
    copy mark.written_quantity()
  } else {
    totals.map(total => total.write()).join(" + ")
  }

  last = totals[totals.size - 1]
  name = mark.name_for(last)
  parts = batches.flat_map(batch => parts_of(batch, ingredient, recipe, pantry, amounts))
  Item {
    amount: amount + if first.meaning is :unmeasured { " + extra" } else { last.separator(name) },
    name,
    is_bought,
    parts: if parts.size > 1 { parts } else { [] },
  }
}

// Grams and spoons of one ingredient can't be added, so there may be several totals.
fn add_up(measures: [Measure]) -> List<Measure> {
  var totals = List<Measure>()
  for next in measures {
    if edit totals.first_where(
      total => total.unit.family == next.unit.family and total.unit.converts_to(next.unit)
    ) is some(total) {
      total.amount = total.amount.plus(next.amount)
    } else {
      totals.push(next)
    }
  }

  totals
}

fn parts_of(
  at: Size,
  ingredient: Ingredient,
  recipe: Recipe,
  pantry: Pantry,
  amounts: Amounts,
) -> List<Part> {
  batch = pantry.batches[at]
  if batch.takers.is_empty() {
    return [Part { amount: amounts.total(at).write(), step: recipe.marks[batch.mark].step }]
  }

  var parts = List<Part>()
  for index, taker in batch.takers {
    id = PortionId { batch: at, index }
    is_set_aside =
      ingredient.reserves.any(reserve => pantry.batches[reserve].source == :reserved(id))
    parts.push(Part {
      amount: amounts.portion(id).write(),
      step: recipe.marks[taker].step,
      is_set_aside,
    })
  }

  if not batch.division.left.is_zero() {
    parts.push(Part { amount: amounts.left(at).write(), step: none })
  }

  parts
}
