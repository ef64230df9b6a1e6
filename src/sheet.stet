// All that's shown or saved for a recipe at some number of servings.
import ./amounts { Amounts, ratio_of }
import ./method { Span }
import ./notices { Notice }
import ./pantry
import ./recipe { Recipe, Servings }
import ./shopping { Item }

// `yield_line` is a line such as "Serves 6".
pub data Sheet {
  title: Text?,
  yield_line: Text?,
  items: List<Item>,
  steps: List<List<Span>>,
  notices: List<Notice>,
}

spec fn Sheet.has_mistake_at(self, mark: Int) -> Bool {
  any notice in @notices { notice.is_mistake and notice.marks == [mark] }
}

// With no `servings`, the recipe is shown for as many as it's written for.
pub fn Sheet.new(recipe: Recipe, servings: Servings?) -> Sheet {
  spec stock = pantry.follow(recipe)
  spec scaled = Amounts.new(recipe, stock, servings)

  // Scaling leaves the prose alone, and the original servings give the original words.
  claim result.steps.size == recipe.steps.size
  claim every at, step in recipe.steps {
    method.keeps_step(
      result.steps[at],
      step,
      recipe,
      servings is none or recipe.yield is none or servings == recipe.yield?.count,
    )
  }

  // Each amount in a step is the written one times the ratio of the servings, within the limits.
  claim scaled.times() == ratio_of(recipe, servings) and scaled.are_right_for(stock)
  claim every at, step in recipe.steps { method.scales_step(result.steps[at], step, stock, scaled) }

  // The list has an item for each ingredient, in their order, with the sum of its amounts.
  claim result.items.size == stock.ingredients.size
  claim every at, ingredient in stock.ingredients {
    shopping.lists(result.items[at], ingredient, recipe, stock, scaled)
  }

  // No flag goes without its notice.
  claim every flag in stock.flags {
    any notice in result.notices { notice.is_for(flag) }
  }

  // A mark has a notice of a mistake if it's refused, and only then. So one whose amount couldn't
  // be read has one, and an unmarked rest never has.
  claim every at, use in stock.uses {
    (use is none and not pantry.is_rest(recipe.marks[at].mark)) == result.has_mistake_at(at)
  }

  claim every at, placed in recipe.marks {
    if placed.mark.meaning is :misread(_) { result.has_mistake_at(at) }
  }

  // Something has a reminder if it's set aside and no later mark uses it.
  claim every aside in stock.set_aside {
    if aside.used_by is none {
      any notice in result.notices { not notice.is_mistake and notice.marks == aside.marks }
    }
  }

  followed = pantry.follow(recipe)
  amounts = Amounts.new(recipe, followed, servings)
  Sheet {
    title: recipe.title,
    yield_line: recipe.yield.map(written => written.line_for(servings else written.count)),
    items: shopping.list(recipe, followed, amounts),
    steps: method.write(recipe, followed, amounts),
    notices: notices.list(recipe, followed, amounts),
  }
}
