// An unmarked "the rest" that's set aside.
import ./helpers { doubled, for_servings, forgotten_cheese, listed, said, step_text }
import ./recipe { Servings }
import ./sheet { Sheet }

test "the rest that I set aside is the cheese that I didn't stir in" {
  name = each("the reserved cheese", "the remaining cheese")
  sheet = doubled(
    "Grate [200 g cheese].\nStir in [150 g of the cheese] and set the rest aside.\nTop with [{name}]."
  )
  expect step_text(sheet, 1) == "Stir in 300 g of the cheese and set the rest aside."
  expect step_text(sheet, 2) == "Top with {name} (100 g)." and said(sheet).is_empty()
}

test "a rest that I reserve has a reminder, and isn't left over" {
  sheet =
    doubled("Grate [200 g cheese].\nStir in [150 g of the cheese], reserving the rest.\nServe.")
  expect said(sheet, with_steps: true) == ["Step 2: {forgotten_cheese}"]
}

// An unmarked rest that's set aside, against the same method with the rest marked.

// Expects the two methods to differ in nothing but the words of the step that has the "_", which
// is where the unmarked rest goes.
fn expect_same(method: Str, unmarked: Str, marked_method: Text, servings: Servings) {
  sheets = [method.replace("_", unmarked), marked_method].map(text => for_servings(text, servings))
  expect sheets[0].items == sheets[1].items
  expect said(sheets[0], with_steps: true) == said(sheets[1], with_steps: true)

  for at, line in method.lines() {
    (shown, other) = (step_text(sheets[0], at), step_text(sheets[1], at))
    if line.cut('_') is (before, some(after)) {
      lead = before.cut_last(']').1 else before
      expect shown.contains("{lead}{unmarked.replace("[", "").replace("]", "")}{after.cut('[').0}")
    } else {
      expect shown == other
    }
  }
}

const totals: List<Text> = ["200 g", "200-300 g", "2 cups (200 g)"]

// Each leaves some cheese, and has the name that its rest would be marked with.
const portions: List<(Text, Text)> = [
  ("Stir in [150 g of the cheese]", "cheese"),
  ("Stir in [a third of the cheese]", "cheese"),
  ("Stir in [half cheese]", "cheese"),
  ("Stir in [10 g of the cheese] and [half the remaining cheese]", "cheese"),
  ("Stir in [all of 1 cup milk] and [half the cheese]", "cheese"),
  ("Stir [half the cheese] into [1 cup milk] for 1.5 minutes", "cheese"),
  ("Stir in [half of 80 g cheese]", "cheese"),
  ("Stir in [a quarter of the cheese mixture]", "cheese mixture"),
  ("Reserve [half the cheese]. Stir in [20 g of the reserved cheese]", "reserved cheese"),
]

const links: List<Text> = [", then ", "; ", ". ", ".\n", "!\n"]

const ways_to_keep: List<Text> = [
  "set _ aside",
  "Set aside _",
  "reserve _",
  "Stir, reserving _ for the top",
  "keep _ for later",
  "keep _ back",
  "hold back _",
  "put _ to one side",
  "save all _ for later",
  "put _ in a bowl and set aside",
  "wrap _ and set it aside",
  "set _ aside, and add [all of 2 eggs]",
]

const unmarked_rests: List<Text> = [
  "the rest",
  "the remainder",
  "The Rest",
  "the rest of it",
  "the rest of the cheese",
  "the remainder of the grated cheese",
  "the rest of [the cheese]",
]

const later_steps: List<Text> = [
  "Serve.",
  "Add [the reserved cheese].",
  "Add [the remaining cheese].",
  "Add [half the reserved cheese].",
  "Add [10 g of the cheese].",
  "Add [half the cheese].",
]

type Choices = List<u8> where it.size <= 3

test "a rest that's set aside works as if it were marked, however it's worded" (
  total: u8,
  link: u8,
  way: u8,
  rest: u8,
  later: Choices,
  servings: u8,
) {
  (portion, name) = each(portions)
  keeping = ways_to_keep[way % ways_to_keep.size]
  steps = later.map(choice => "\n{later_steps[choice % later_steps.size]}").join("")
  start = "Grate [{totals[total % totals.size]} cheese].\n{portion}{links[link % links.size]}"

  // Only a new sentence keeps a marked rest apart from the marks before it.
  apart = if keeping.contains("and set") { start.replace(", then ", ". ") } else { copy start }
  expect_same(
    "{start}{keeping}.{steps}",
    unmarked_rests[rest % unmarked_rests.size],
    "{apart}{keeping.replace("_", "[the remaining {name}]")}.{steps}",
    servings % 12 + 1,
  )
}

test "each way to say it reserves what's left, and not what was used" {
  keeping = each(ways_to_keep).replace("_", each(unmarked_rests))
  for link in links {
    method = "Stir in [a quarter of 200 g cheese]{link}{keeping}.\nAdd [the reserved cheese]."
    sheet = Sheet.new(recipe.read(method), none)
    expect step_text(sheet, sheet.steps.size - 1) == "Add the reserved cheese (150 g)."
    expect sheet.notices.is_empty()
  }
}

// Returns the notices of a method that has 200 g of cheese and a cup of milk, and then its last
// step.
fn outcome(method: Str) -> List<Text> {
  sheet = Sheet.new(recipe.read("Take [200 g cheese] and [1 cup milk].\n{method}"), none)
  said(sheet, with_steps: true) + [step_text(sheet, sheet.steps.size - 1)]
}

test "if nothing is left, nothing is set aside" {
  used = each(
    "Add [all the cheese]",
    "Add [half the cheese] and [100 g of the cheese]",
    "Reserve [half the cheese]. Add [the remaining cheese]",
    "Reserve [half the cheese]. Add [half the cheese]. Add [the reserved cheese]",
    "Add [300 g of the cheese]",
    "Add [half the milk] and [some of the cheese]",
  )
  expect outcome("{used} and set the rest aside.\nServe.") == outcome("{used}.\nServe.")
}

test "the rest is of the last portion before it, or of the last that it names" {
  (words, name, amount) = each(
    ("set the rest aside", "milk", "¾ cup"),
    ("set the rest of the cheese aside", "cheese", "150 g"),
    ("set aside the rest of [the cheese]", "cheese", "150 g"),
  )
  start = each("Add _ and", "Add _; season. Then", "Grease a tin with _ and")
    .replace("_", "[a quarter of the cheese], [a quarter of the milk]")
  expect outcome("{start} {words}.\nAdd [the reserved {name}].").last()
    == "Add the reserved {name} ({amount})."
}

test "any word may come before it if the words that follow keep it" {
  words = each(
    " and lay _ aside",
    " and push _ to one side",
    ", and freeze _ for later",
    "; _ can be set aside",
    ". _ is for later",
    ", and reserve [1 egg] and _",
  )
  method = "Add [150 g of the cheese]{words}.\nAdd [the reserved cheese]."
  rest = each("the rest", "the rest of it", "the rest of the cheese", "the rest of [the cheese]")
  expect outcome(method.replace("_", rest)).last() == "Add the reserved cheese (50 g)."
}

test "what was done before the rest was taken doesn't describe it" {
  start = "Melt [150 g of the cheese], then chop the rest and set aside."
  expect outcome("{start}\nAdd [the chopped cheese].") == ["Add the chopped cheese (50 g)."]
  expect outcome("{start}\nAdd [the melted cheese].").last() == "Add the melted cheese."
}

test "any other rest is prose" {
  method = each(
    "Add [half the cheese]. Stir. Set the rest aside.",
    "Add [100 g cheese] and set the rest aside.",
    "Add [half the cheese] and set the rest of the milk aside.",
    "Add [half the cheese] and set aside for the rest of the day.",
    "Mix [half the cheese] with the rest and set aside.",
    "Melt [half the cheese], add the remainder and set aside.",
    "Melt [half the cheese] and set aside. Put the rest in the sauce.",
    "Fry [1 egg] in [half the cheese], saving the rest for the top, and set aside.",
    "Reserve [half the cheese], and the rest goes in the sauce.",
    "Melt [half the cheese] and set the restaurant's pan aside.",
  )
  other = method.replace("the re", "the ore")
  expect outcome("{method}\nAdd [the reserved cheese].")
    == outcome("{other}\nAdd [the reserved cheese].")
  expect outcome(method).last() == method
    .replace("[", "")
    .replace("]", "")
    .replace("half the cheese", "half the cheese (100 g)")
}

test "the rest of some eggs is whole, and adds up with the eggs that were used" {
  sheet = for_servings(
    "Take [3 eggs].\nBeat [2 of the eggs] and set the rest aside.\nGlaze with [the reserved eggs].",
    6,
  )
  expect step_text(sheet, 0) == "Take 5 eggs."
  expect step_text(sheet, 1) == "Beat 3 of the eggs and set the rest aside."
  expect step_text(sheet, 2) == "Glaze with the reserved eggs (2)." and said(sheet).is_empty()
}

test "the rest of a twin is in the measure that its portion used" {
  sheet = for_servings(
    "Sift [1 cup (120 g) flour].\nStir in [30 g of the flour] and keep the rest back.\n"
      + "Dust with [the reserved flour].",
    6,
  )
  expect listed(sheet) == ["1½ cups flour (180 g), divided"]
  expect step_text(sheet, 1) == "Stir in 45 g of the flour and keep the rest back."
  expect step_text(sheet, 2) == "Dust with the reserved flour (135 g)." and said(sheet).is_empty()
}

test "of several rests in a method, only the one that's set aside is followed" {
  sheet = for_servings(
    "Take [200 g cheese].\nAdd [50 g of the cheese], and let the rest warm up.\n"
      + "Add [50 g of the cheese] and put the remainder to one side.\n"
      + "Serve with the rest of the wine and [a third of the reserved cheese].",
    6,
  )
  expect step_text(sheet, 1) == "Add 75 g of the cheese, and let the rest warm up."
  expect step_text(sheet, 2) == "Add 75 g of the cheese and put the remainder to one side."
  expect step_text(sheet, 3)
    == "Serve with the rest of the wine and a third of the reserved cheese (50 g)."
  expect said(sheet, with_steps: true)
    == ["Step 4: 100 g of the cheese is left over, and never used."]
}
