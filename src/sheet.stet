// All that's shown or saved for a recipe at some number of servings.
import ./amounts { Amounts }
import ./method { Span }
import ./notices { Notice }
import ./pantry
import ./recipe { Recipe, Servings }
import ./shopping { Item }

// `yield_line` is a line such as "Serves 6".
pub data Sheet {
  title: Text?,
  yield_line: Text?,
  items: List<Item>,
  steps: List<List<Span>>,
  notices: List<Notice>,
}

// With no `servings`, the recipe is shown for as many as it's written for.
pub fn Sheet.new(recipe: Recipe, servings: Servings?) -> Sheet {
  // Scaling leaves the prose alone, and the original servings give the original words.
  claim result.steps.size == recipe.steps.size
  claim every at, step in recipe.steps {
    method.keeps_step(
      result.steps[at],
      step,
      recipe,
      servings is none or recipe.yield is none or servings == recipe.yield?.count,
    )
  }

  followed = pantry.follow(recipe)
  amounts = Amounts.new(recipe, followed, servings)
  Sheet {
    title: recipe.title,
    yield_line: recipe.yield.map(
      written => "{written.verb} {servings else written.count}{written.rest}"
    ),
    items: shopping.list(recipe, followed, amounts),
    steps: method.write(recipe, followed, amounts),
    notices: notices.list(recipe, followed, amounts),
  }
}
