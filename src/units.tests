import ./helpers {
  doubled, expect_counted, for_servings, is_refused, is_twin, listed, said, step_text, to_buy,
}
import ./recipe { Servings }

test "a heaped spoon or a packed cup is a measure" {
  sheet = doubled(
    "Add [1 heaped tbsp flour], [1 packed cup brown sugar] and [100 g flour]. Measure [3 heaped tbsp cocoa]. Add [a third of the cocoa], then [the remaining cocoa]."
  )
  expect listed(sheet) == [
    "2 heaped tbsp + 200 g flour, divided",
    "2 packed cups brown sugar",
    "6 heaped tbsp cocoa, divided",
  ]
  expect step_text(sheet)
    .ends_with("a third of the cocoa (2 heaped tbsp), then the remaining cocoa (4 heaped tbsp).")
  expect said(sheet).is_empty()
}

test "a packed cup is scaled as closely as a plain one" {
  sheet = for_servings("[3/4 packed cup brown sugar]", 6)
  expect to_buy(sheet) == "1⅛ packed cups brown sugar" and step_text(sheet) == to_buy(sheet)
}

const fills: List<Text> = [
  "heaped", "heaping", "level", "rounded", "scant", "generous", "packed", "firmly packed",
]

// 4 tsp would become tablespoons at 12 servings, and 48 tsp or 16 tbsp a cup.
test "a filled measure keeps its word and its unit at any servings" {
  fill = each(fills)
  (written, one, several) = each(
    ("tsp", "tsp", "tsp"),
    ("Tablespoons of", "tbsp", "tbsp"),
    ("cups", "cup", "cups"),
    ("dessertspoons", "dessertspoon", "dessertspoons"),
  )
  for servings in [1, 2, 3, 12, 16, 48] {
    amount = "{servings} {fill} {if servings == 1 { one } else { several }}"
    sheet = for_servings("[4 {fill} {written} oats] [all the oats]", Servings(servings))
    expect to_buy(sheet) == "{amount} oats" and said(sheet).is_empty()
    expect step_text(sheet).replace(" of ", " ") == "{amount} oats all the oats ({amount})"
  }

  expect to_buy(for_servings("[1 {fill} {written} oats]", 1)) == "¼ {fill} {one} oats"
}

test "a filled measure is added to, and taken from, only the very same one" {
  measures = ["heaped tbsp", "heaping tbsp", "level tbsp", "heaped tsp", "tbsp", "ml"]
  (first, second) = (each(measures[..4]), each(measures))
  sum = doubled("[3 {first} oil] [1 {second} oil]")
  portion = doubled("[3 {first} oil] [1 {second} of the oil] [the remaining oil]")
  if first == second {
    expect to_buy(sum) == "8 {first} oil"
    expect step_text(portion).ends_with("(4 {first})") and said(portion).is_empty()
  } else {
    expect to_buy(sum) == "6 {first} + 2 {second} oil"
    expect step_text(portion).ends_with("(6 {first})")
    expect said(portion) is [message] and message.contains("can't be taken from 6 {first}.")
    expect said(doubled("[90 {second} oil] [1 {first} of the oil]"))[0].contains("can't be taken")
  }
}

test "a filled measure is no ingredient, and is noticed as a second amount" {
  fill = each(fills)
  expect said(doubled("[1 {fill} cup]")) == ["“1 {fill} cup” doesn't name an ingredient."]
  expect is_refused("100 g sugar, 1 {fill} cup") and is_refused("1 {fill} cup sugar, 100 g")
  expect is_twin("100 g sugar (_)", "1 {fill} cup") and is_twin("1 {fill} cup sugar (_)", "100 g")
  expect to_buy(doubled("[1 {fill} lettuce]")) == "2 {fill} lettuces"
}

test "months aren't scaled" {
  expect step_text(doubled("Freeze for up to [3 months].")) == "Freeze for up to 3 months."
}

test "oven chips and day-old rolls are food" {
  sheet = doubled(
    "Add [4 oven chips], [4 oven-ready lasagne sheets] and [2 day-old rolls]. Chill for [2 days], and bake at [200 fan]."
  )
  expect listed(sheet) == ["8 oven chips", "8 oven-ready lasagne sheets", "4 day-old rolls"]
  expect step_text(sheet).ends_with("4 day-old rolls. Chill for 2 days, and bake at 200 fan.")
  expect said(sheet) == ["2 days", "200 fan"].map(
    words => "“{words}” is a time or a temperature, so it isn't scaled. It needs no brackets."
  )
}

test "a word of time or heat that describes a food is like any other word" {
  word = each("oven", "Oven-Ready", "oven-baked", "day-old", "week-old", "large day-old")
  expect_counted("{word} ", "roll", "rolls", note: each("", ", split", " for the oven"))
  expect said(doubled("[4 {word} rolls] [1 of the {word} rolls] [the other 3 {word} rolls]"))
    .is_empty()
  expect is_refused("2 buns plus 4 {word} rolls") and is_refused("200 g bread (4 {word} rolls)")
}

test "a time or a temperature is left alone, whatever words follow it" {
  start = each(
    "200 oven",
    "90 in the oven",
    "180 fan oven",
    "40 C oven",
    "2 days",
    "a 10 minute",
    "5 oven minutes",
  )
  words = start + each("", " setting", " ahead", " or so", " until golden", ", covered")
  sheet = doubled("[{words}]")
  expect step_text(sheet) == words and sheet.items.is_empty()
  expect said(sheet) is [message] and message.contains("is a time or a temperature")
}
