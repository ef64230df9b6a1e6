import ./helpers { doubled, expect_counted, for_servings, listed, said, step_text, to_buy }

test "a comma before the noun doesn't hide the name" {
  sheet = doubled("[1 boneless, skinless chicken breast] [500 ml chicken stock] [half the chicken]")
  expect step_text(sheet)
    == "2 boneless, skinless chicken breasts 1 litre chicken stock half the chicken"
  expect said(sheet)
    == ["“half the chicken” could be the boneless, skinless chicken breast or the chicken stock."]
}

test "words that describe a thing are part of its name, with or without commas" {
  before = each("large, ripe ", "Large, ripe, fresh ", "small, tart ", "extra large, red ")
  expect_counted(before, "plum", "plums", note: each("", ", stoned", " (red)", " for the top"))

  name = "{before}plums"
  expect step_text(doubled("[4 {name}] [all the {name.replace(",", "")}]")).ends_with("plums (8)")
}

test "the list names the food that comes after a comma or a to" {
  sheet = for_servings(
    "Add [100 g cold, unsalted butter], [3 medium to large eggs], [1 medium to large onion], [200 g ready to roll icing] and [100 ml milk, warm].",
    6,
  )
  expect listed(sheet) == [
    "150 g cold, unsalted butter",
    "5 medium to large eggs",
    "1½ medium to large onions",
    "300 g ready to roll icing",
    "150 ml milk",
  ]
  expect said(sheet).is_empty()
}

const describing_words: List<Text> = [
  "cold", "cool", "warm", "Hot", "lukewarm", "plain", "good", "organic", "free-range", "ready",
  "small", "medium", "extra large", "boneless", "finely chopped", "ready to eat",
]

const description_links: List<Text> = [" ", ", ", " to ", " or "]

type Description = List<(u8, u8)> where it.size <= 3

test "however a food is described, it's listed by its name, and only its note is left off" (
  first: u8,
  more: Description,
) {
  later_words = describing_words + ["3 cm"]
  var words = copy describing_words[first % describing_words.size]
  for (link, word) in more {
    words.add(description_links[link % description_links.size])
    words.add(later_words[word % later_words.size])
  }

  before = words + each(" ", ", ", ", red ")
  note = each("", ", warm", " to serve", ", cold to the touch")
  sheet = for_servings(
    "[2 {before}plums{note}] [3 {before}eggs{note}] [1 cup {before}oats (90 g){note}] [all the plums]",
    6,
  )
  expect to_buy(sheet) == "3 {before}plums; 5 {before}eggs; 1½ cups {before}oats (135 g)"
  expect step_text(sheet).ends_with("all the plums (3)") and said(sheet).is_empty()
}

test "nor does a second measure part the food from the word that describes it" {
  word = each(describing_words + ["medium to large"])
  expect to_buy(doubled("[1 cup {word} (90 g) oats]")) == "2 cups {word} oats (180 g)"
}

test "a to still begins a note if no food comes after it" {
  expect_counted("", "clove", "cloves", note: " crushed to a paste")
  expect to_buy(doubled("[1 tsp dried{each(" to taste", ", to your taste")}]")) == "2 tsp dried"
}
