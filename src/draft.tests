import ./card
import ./helpers { UpTo255 }

const awkward = "Serves 7\nMix [0.33 cups milk], [1/8 tsp salt], [an egg], [2 to 3 figs], [225g/8oz butter] and [a third of 100 g flour]."

test "any trip through other servings comes back to the original card" (trip: List<UpTo255>) {
  var draft = Draft.new(awkward)
  original = card.write(draft.sheet.value)
  for servings in trip.first_items(10) {
    draft.set_servings(servings)
    expect (card.write(draft.sheet.value) == original) == (servings == 7)
  }

  draft.set_servings(7)
  expect card.write(draft.sheet.value) == original and draft.text == awkward
}

test "the chosen servings outlast an edit, unless it's to the written ones" {
  var draft = Draft.new("Serves 2\n[1 egg]")
  draft.set_servings(4)
  draft.set_text("Serves 2\n[3 eggs]")
  expect draft.sheet.items[0].text() == "6 eggs"
  draft.set_text("Serves 3\n[3 eggs]")
  expect draft.servings() == 3 and draft.sheet.items[0].text() == "3 eggs"
}

test "a recipe that gives no servings isn't scaled" {
  var draft = Draft.new("[1 egg]")
  draft.set_servings(4)
  expect draft.servings() is none and draft.sheet.items[0].text() == "1 egg"
}
