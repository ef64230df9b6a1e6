// The list of ingredients, with how each one is shared among the steps.
import ./amounts { Amounts }
import ./marks { Mark }
import ./measure { Measure }
import ./numbers
import ./pantry { Ingredient, Pantry, PortionId }
import ./quantity { Side }
import ./ranges { Range }
import ./ratio { Ratio }
import ./recipe { Recipe }
import ./rewriting
import ./units { Family, Unit }

// `step` counts from 0, and is none for what's left over.
pub data Part { amount: Text, step: Size?, is_set_aside: Bool = false }

// `amount` is empty for an ingredient that's never measured. `parts` is empty if it's all used in
// one place. `second` is the sum of its twins' second measures, such as "about 2 kg".
pub data Item { amount: Text, name: Text, second: Text? = none, is_bought: Bool, parts: List<Part> }

pub fn Item.text(self) -> Text { "{@amount} {@after_amount()}".trim_start() }

pub fn Item.after_amount(self) -> Text {
  if @second is some(second) { "{@name} ({second})" } else { @name }
}

pub fn Part.place(self) -> Text {
  step = @step else return "left over"
  if @is_set_aside { "aside in step {step + 1}" } else { "in step {step + 1}" }
}

// Amounts can be added if their units are of one kind.
spec fn kind_of(unit: Unit) -> (Family, Unit?) {
  (unit.family, if unit.family is :counted | :filled { unit } else { none })
}

// The sum of the measures of one kind, or none if there are none.
spec fn sum_of(measures: [Measure], kind: (Family, Unit?)) -> Ratio? {
  claim (result is none) == every measure in measures { kind_of(measure.unit) != kind }

  last = measures.last() else return none
  earlier = sum_of(measures[..measures.size - 1], kind)
  if kind_of(last.unit) != kind { return earlier }
  if earlier is some(sum) { sum.plus(last.amount.value()) } else { last.amount.value() }
}

// True if there's just one total for each kind of measure, and it's the exact sum of that kind.
spec fn are_sums(totals: [Measure], measures: [Measure]) -> Bool {
  (every total in totals {
    total.amount.value() == sum_of(measures, kind_of(total.unit))
  })
    and (every measure in measures {
      any total in totals { kind_of(total.unit) == kind_of(measure.unit) }
    })
    and every later, total in totals {
      every at in 0..later { kind_of(totals[at].unit) != kind_of(total.unit) }
    }
}

// True if the item names the ingredient, and begins with the sum of what the steps show for each
// amount of it that's bought. A lone amount that isn't scaled may be given as it was typed.
pub spec fn lists(
  item: Item,
  ingredient: Ingredient,
  recipe: Recipe,
  pantry: Pantry,
  amounts: Amounts,
) -> Bool {
  opaque
  batches = listed_batches(ingredient, pantry)
  item.is_bought == ingredient.is_bought
    and if batches.is_empty() {
      item.amount.is_empty() and item.name == recipe.marks.get(ingredient.mark)?.mark.name
    } else {
      pantry.batches.get(batches[0]) is some(first)
        and recipe.marks.get(first.mark) is some(placed)
        and is_second_sum(item.second, batches, amounts)
        and any totals: List<Measure> {
          any highs: List<Measure> {
            are_sums(totals, shown_totals(batches, amounts, :first))
              and are_sums(highs, shown_high_ends(batches, amounts))
              and highs.last() is some(last)
              and item.name == rewriting.name_for(placed.mark, last)
              and (item.amount.starts_with(write_all(totals, highs))
                or amounts.factor is none
                  and batches.size == 1
                  and as_typed(placed.mark) is some(typed)
                  and item.amount.starts_with(typed))
          }
        }
    }
}

// True unless there's a second measure that isn't the sum of all that the steps show.
spec fn is_second_sum(second: Text?, batches: [Size], amounts: Amounts) -> Bool {
  opaque
  text = second else return true
  amounts.factor is none and batches.size == 1 or any sums: List<Measure> {
    are_sums(sums, shown_totals(batches, amounts, :second))
      and sums is [sum]
      and (text == sum.write() or text == "about " + sum.write())
  }
}

// Returns an item for each ingredient, in the order of their first use.
pub fn list(recipe: Recipe, pantry: Pantry, amounts: Amounts) -> List<Item> {
  claim result.size == pantry.ingredients.size
  claim every at, ingredient in pantry.ingredients {
    lists(result[at], ingredient, recipe, pantry, amounts)
  }

  pantry.ingredients.map(ingredient => item(ingredient, recipe, pantry, amounts))
}

// What's made along the way is left out, unless that's all that there is.
fn listed_batches(ingredient: Ingredient, pantry: Pantry) -> List<Size> {
  claim result == ingredient.batches.filter(
    batch => not ingredient.is_bought or pantry.batches.get(batch)?.source == :bought
  )

  ingredient.batches.filter(
    batch => not ingredient.is_bought or pantry.batches[batch].source is :bought
  )
}

fn shown_totals(batches: [Size], amounts: Amounts, side: Side) -> List<Measure> {
  claim result.size == batches.size
  claim every at, batch in batches {
    amounts.shown_total(batch) is some(total) and result[at] == total.at(side)
  }

  batches.map(batch => copy amounts.total(batch).at(side))
}

fn shown_high_ends(batches: [Size], amounts: Amounts) -> List<Measure> {
  claim result.size == batches.size
  claim every at, batch in batches {
    amounts.shown_total(batch) is some(total) and result[at] == total.most()
  }

  batches.map(batch => copy amounts.total(batch).most())
}

// With no ranges among the amounts, the ends of each sum meet.
fn write_all(lows: [Measure], highs: [Measure]) -> Text {
  List.filled_by(lows.size, at => Range { low: lows[at], high: highs[at] }.write()).join(" + ")
}

// Returns none for a plain amount in words, which is listed in figures.
fn as_typed(mark: Mark) -> Text? {
  if mark.amount() is some(:range(range)) {
    range.write_in_own_unit()
  } else {
    in_figures(mark.amount_words())
  }
}

fn in_figures(typed: Str) -> Text? {
  if numbers.starts_number(typed) { typed } else { none }
}

fn item(ingredient: Ingredient, recipe: Recipe, pantry: Pantry, amounts: Amounts) -> Item {
  claim lists(result, ingredient, recipe, pantry, amounts)

  is_bought = ingredient.is_bought
  batches = listed_batches(ingredient, pantry)
  first = recipe.marks[ingredient.mark].mark
  if batches.is_empty() {
    return Item { amount: "", name: first.name, is_bought, parts: [] }
  }

  totals = add_up(shown_totals(batches, amounts, :first))
  highs = add_up(shown_high_ends(batches, amounts))
  mark = recipe.marks[pantry.batches[batches[0]].mark].mark
  typed = if is_as_typed(batches, amounts) { as_typed(mark) } else { none }
  amount = typed else write_all(totals, highs)

  last = highs[highs.size - 1]
  name = rewriting.name_for(mark, last)
  parts = batches.flat_map(batch => parts_of(batch, recipe, pantry, amounts))
  Item {
    amount: amount + if ingredient.extras.is_empty() { last.separator(name) } else { " + extra" },
    name,
    second: second_measure(batches, recipe, pantry, amounts),
    is_bought,
    parts: if parts.size > 1 { parts } else { [] },
  }
}

// Returns none unless each of the batches is a twin, and their second measures can be added.
fn second_measure(batches: [Size], recipe: Recipe, pantry: Pantry, amounts: Amounts) -> Text? {
  claim is_second_sum(result, batches, amounts)

  var is_about = false, typed: Text? = none
  for batch in batches {
    mark = recipe.marks[pantry.batches[batch].mark].mark
    twin = try mark.twin
    is_about = is_about or twin.is_about
    typed = in_figures(mark.words[twin.amount_start..twin.amount_end])
  }

  [sum] = add_up(shown_totals(batches, amounts, :second)) else return none
  amount = if is_as_typed(batches, amounts) { typed else sum.write() } else { sum.write() }
  if is_about { "about {amount}" } else { amount }
}

fn is_as_typed(batches: [Size], amounts: Amounts) -> Bool {
  amounts.factor is none and batches.size == 1
}

// Grams and spoons of one ingredient can't be added, so there may be several totals.
fn add_up(measures: [Measure]) -> List<Measure> {
  claim are_sums(result, measures)

  var totals = List<Measure>()
  for at, next in measures {
    invariant are_sums(totals, measures[..at])

    if edit totals.first_where(
      total => total.unit.family == next.unit.family and total.unit.converts_to(next.unit)
    ) is some(total) {
      total.amount = total.amount.plus(next.amount)
    } else {
      totals.push(next)
    }
  }

  totals
}

// Sharing out a mixture doesn't divide what went into it.
fn parts_of(at: Size, recipe: Recipe, pantry: Pantry, amounts: Amounts) -> List<Part> {
  batch = pantry.batches[at]
  if batch.takers.is_empty() or batch.mixture is not none {
    return [Part { amount: amounts.total(at).write(), step: recipe.marks[batch.mark].step }]
  }

  var parts = List<Part>()
  for index, taker in batch.takers {
    id = PortionId { batch: at, index }
    parts.push(Part {
      amount: if pantry.takes_from_mixture(taker) {
        "the rest"
      } else {
        amounts.portion(id).write_if_any() else "the rest"
      },
      step: recipe.marks[taker].step,
      is_set_aside: pantry.is_set_aside(id),
    })
  }

  if not batch.is_used_up() {
    parts.push(Part { amount: amounts.left(at).write_if_any() else "the rest", step: none })
  }

  parts
}
