// The recipe that's open, and the servings that it's shown for. Changing the servings never touches
// the text, which is why no rounding can build up.
import ./recipe { Recipe, Servings }
import ./sheet { Sheet }

// `chosen` is none until other servings are picked. The screen copies its state for each key, so
// the large fields are shared.
pub type Draft {
  pub readonly text: Text,
  pub readonly chosen: Servings?,
  pub readonly recipe: Frozen<Recipe>,
  pub readonly sheet: Frozen<Sheet>,
}
  // What's shown depends only on the text and the servings, and not on how they were reached.
  claim @recipe.value == recipe.read(@text)
  claim @sheet.value == Sheet.new(@recipe.value, @chosen)

pub fn Draft.new(text: Str) -> Draft {
  claim result.text == text and result.chosen is none

  written = recipe.read(text)
  sheet = Sheet.new(written, none)
  Draft { text, chosen: none, recipe: Frozen.of(written), sheet: Frozen.of(sheet) }
}

// Returns none if the recipe doesn't say how many it serves.
pub fn Draft.written_servings(self) -> Servings? { @recipe.yield?.count }

pub fn Draft.servings(self) -> Servings? { @chosen else @written_servings() }

// The chosen servings are kept, unless the edit changed how many the recipe is written for.
pub fn Draft.set_text(edit self, text: Str) {
  claim @text == text

  if text == @text { return }
  written = recipe.read(text)
  chosen = if written.yield?.count == @written_servings() { @chosen } else { none }
  sheet = Sheet.new(written, chosen)
  self = Draft { text, chosen, recipe: Frozen.of(written), sheet: Frozen.of(sheet) }
}

pub fn Draft.set_servings(edit self, servings: Servings) {
  claim @text == old @text

  // Back at the original servings, all that's shown is as it would be if they'd never changed.
  claim if @written_servings() == servings {
    @sheet.value == Sheet.new(recipe.read(old @text), none)
  }

  claim if @written_servings() is not none { @servings() == servings }

  @chosen = if @written_servings() is some(written) and written != servings {
    servings
  } else {
    none
  }

  @sheet = Frozen.of(Sheet.new(@recipe.value, @chosen))
}
