import ./helpers { doubled, expect_counted, for_servings, listed, said, step_text, to_buy }

test "words of preparation after a name are a note" {
  sheet = doubled(
    "Add [1 onion finely chopped], [1 egg lightly beaten], [1 apple peeled and cored] and [1 onion cut into wedges]."
  )
  expect listed(sheet) == ["4 onions, divided", "2 eggs", "2 apples"]
  expect step_text(sheet)
    == "Add 2 onions finely chopped, 2 eggs lightly beaten, 2 apples peeled and cored and 2 onions cut into wedges."
  expect step_text(for_servings("[2 eggs beaten]", 2)) == "1 egg beaten"
}

test "words of preparation before a name are part of it" {
  sheet = doubled(
    "Add [1 can chopped tomatoes], [50 g finely chopped parsley], [1 cardamom seed] and [1 hard-boiled egg]."
  )
  expect listed(sheet) == [
    "2 cans chopped tomatoes",
    "100 g finely chopped parsley",
    "2 cardamom seeds",
    "2 hard-boiled eggs",
  ]
}

const preparations: List<Text> = [
  "chopped",
  "Finely Chopped",
  "very thinly sliced",
  "chopped finely",
  "peeled and cored",
  "peeled & roughly grated",
  "peeled, cored and sliced",
  "sliced or diced",
  "hard-boiled",
  "beaten",
  "halved lengthways",
  "cut into wedges",
  "cut into 2 cm cubes",
  "peeled and cut into slices",
  "roughly cut into pieces",
  "sliced into rings",
  "sliced very thinly into rings",
  "cut lengthways into quarters",
  "cut up",
  "chopped fine",
  "cut in half",
  "grated (optional)",
  "melted for the top",
]

test "preparation is never listed, and scaling leaves its words alone" {
  note = " {each(preparations)}"
  expect_counted("", "pear", "pears", note: note)
  expect_counted("large dried ", "bay leaf", "bay leaves", note: note)
  expect_counted("", "clove", "cloves", note: note)
  expect_counted("fat ", "clove", "cloves", " of garlic", note)
}

test "preparation means the same with or without a comma, in any kind of mark" {
  note = each(preparations)
  thing = each("pears", "100 g pears", "half the pears", "2 of the pears", "the remaining pears")
  sheet = doubled("[4 pears] [{thing} {note}]")
  plain = doubled("[4 pears] [{thing}, {note}]")
  expect sheet.items == plain.items and said(sheet) == said(plain)
  expect step_text(sheet).replace(",", "") == step_text(plain).replace(",", "")
}

test "preparation that no name comes before is part of the name" {
  name = each("dried", "peeled and chopped plums", "cooked, peeled prawns", "steel cut oats")
  expect to_buy(doubled("[50 g {name}]")) == "100 g {name}"
}
