import ./helpers { doubled, is_refused, is_twin, listed, said, step_text, to_buy }

test "a mark with a second amount is flagged, unless it's a twin" {
  sheet = doubled("Add [1 cup flour (120 g)], [1 cup (2 sticks) butter] and [2 eggs plus 1 yolk].")
  expect to_buy(sheet) == "2 cups flour (240 g); 2 cups butter (4 sticks)"
  expect step_text(sheet)
    == "Add 2 cups flour (240 g), 2 cups (4 sticks) butter and 2 eggs plus 1 yolk."
  expect said(sheet).size == 1 and is_refused("2 eggs plus 1 yolk")
}

const weights_and_volumes: List<Text> = [
  "120 g", "120g", "1.5 KG", "1 lb 2 oz", "6-oz", "8 fl oz", "8 fl. oz.", "½ cup", "1 and 1/2 cups",
  "2 heaped tbsp", "half a pint", "a quarter of a cup", "two hundred grams", "twenty ml", "500 mg",
  "150-200 g", "150 g/5 oz",
]

test "a weight, a volume or sticks are never left behind when an amount is scaled" {
  second = each(weights_and_volumes + ["2 sticks", "a stick", "half a stick"])
  first = each("100 g", "1 cup", "1 stick", "2 slices", "half a pint of", "2", "half the", "the")
  for words in [
    "{first} butter, about {second} in all",
    "{first} butter or {second} lard",
    "{first} butter for the top ({second}), each cubed",
  ] {
    expect is_refused(words)
  }

  has_one_unit = first == "100 g" and second is "120 g" | "120g"
    or first == "1 cup" and second.contains("cup")
    or first == "1 stick" and second.contains("stick")
    or first == "half a pint of" and second == "half a pint"
  is_unread =
    second is "6-oz" | "8 fl. oz." | "two hundred grams" | "twenty ml" | "150-200 g" | "150 g/5 oz"
  is_flagged = has_one_unit or is_unread or first is "half the" | "the"
  var places: List<Text> = ["{first} butter (_)"]
  if first is not "2" | "half the" | "the" { places.push("{first} (about _) butter") }
  for words in places {
    expect if is_flagged { is_refused(words.replace("_", second)) } else { is_twin(words, second) }
  }
}

test "nor is anything that's added to an amount" {
  first = each("2 eggs", "100 g egg", "1 can eggs", "2 eggs,", "the remaining eggs")
  joiner = each(" plus ", " and ", " + ", "+", " PLUS about ")
  added = each("1 yolk", "one yolk", "a yolk", "half a yolk", "another yolk", "20 g yolk")
  expect is_refused("{first}{joiner}{added}")
}

test "a count that scaling would leave behind is flagged" {
  expect is_refused("500 g potatoes, about 4") and is_refused("1 large onion or 2 small")
  expect is_refused("2 —3 eggs") and is_refused("10 to fifteen olives")
  expect is_refused("up to 2 eggs")
  expect step_text(doubled("[⅕ cup oil]")) != "⅕ cup oil"
}

test "a count that's given as a note or as a choice is flagged" {
  first = each("500 g potatoes", "2 cups potatoes", "2 large potatoes", "half the potatoes")
  count = each("4", "four", "about 4", "3-4", "3 or 4", "1½") + each("", " small", " yams")
  words = first + each(" (_)", ", _", " or _", " (or _)")
  if words is "500 g potatoes (_)" | "2 cups potatoes (_)"
      and count is "4" | "four" | "about 4" | "1½" {
    expect is_twin(words, count)
  } else {
    expect is_refused(words.replace("_", count))
  }
}

test "a choice of two counts is flagged, but a range or a choice of sizes isn't" {
  sheet = doubled(
    "Add [1 large or 2 small onions], [1 large (or two small) leek], [1 or 2 small chillies] and [2 large or medium eggs]."
  )
  expect step_text(sheet)
    .starts_with("Add 1 large or 2 small onions, 1 large (or two small) leek, 2-4")
  expect listed(sheet) == ["2-4 small chillies", "4 large or medium eggs"]
  expect said(sheet) == ["1 large or 2 small onions", "1 large (or two small) leek"].map(
    words => "“{words}” isn't listed or scaled. Begin it with one plain amount."
  )
}

test "a choice of two amounts is flagged, wherever the name stands" {
  first = each("1 large", "two fresh", "1-2 big", "half a large", "1 x 800 g", "one 28-oz")
  name = each("onions", "cans tomatoes")
  for second in [
    "2 small", "two", "about 3 medium", "2-3 small", "3 or 4 dried", "half a jumbo", "a whole",
    "200 g small", "200-300 g frozen", "2 x 400 g", "two 14-oz", "2 (14 oz)",
  ] {
    // One weight straight after another may be the same size in other units.
    if second.starts_with("200") and first is "1 x 800 g" | "one 28-oz" { continue }

    for words in [
      "_ or {second} {name}",
      "_ (or {second}) {name}",
      "_, OR {second}, {name}",
      "_ {name} or {second}",
    ] {
      expect is_refused(words.replace("_", first))
    }
  }
}

test "so is one that has some other link than or" {
  words = each("1 large (_) leek", "1 large, _ leeks", "1 large/_ leeks", "1 large to _ leeks")
  expect is_refused(words.replace("_", each("2 small", "two small", "2-3 small")))
}

test "an amount in words that can't be scaled is flagged" {
  sheet = doubled("Add [juice of half a lemon], [zest of one orange] and [cream of tartar].")
  expect to_buy(sheet) == "cream of tartar"
  expect sheet.notices.map(notice => copy notice.marks) == [[0], [1]]
  expect is_refused("juice of a lemon")
}

test "an amount that doesn't begin its mark is flagged, in words as in figures" {
  amount = each(
    "1",
    "a",
    "One",
    "two",
    "twenty-four",
    "half",
    "half a",
    "a quarter of a",
    "one-and-a-half",
    "another",
    "a dozen",
    "half a pound of",
  )
  for start in [
    "juice of", "zest and juice of", "juice from", "the juice of", "juice of about", "salt plus",
  ] {
    expect is_refused("{start} {amount} lemon")
  }
}

test "so is an amount that comes after its name, or after some other word" {
  expect is_refused(
    each(
      "flour (120 g)",
      "flour, half a cup",
      "eggs (2)",
      "eggs, two large",
      "salt, a pinch",
      "just one egg",
      "scant half cup milk",
    )
  )
}

test "a size is no second amount" {
  sheet = doubled(
    "Add [1 can tomatoes (400 g)], [2 salmon fillets (150 g each)], [4 (6 oz) steaks] and [1 lemon, cut into 8 wedges]."
  )
  expect step_text(sheet)
    == "Add 2 cans tomatoes (400 g), 4 salmon fillets (150 g each), 8 (6 oz) steaks and 2 lemons, cut into 8 wedges."
  expect said(sheet).is_empty()
}

test "a size stays as it's written, wherever it may stand" {
  size = each(weights_and_volumes)
  for rest in [
    "steaks ({size} each)",
    "steaks, about {size} each",
    "steaks ({size}) each",
    "({size}) steaks",
    "(about {size}) steaks",
    "x {size} steaks",
    "large ({size}) steaks",
    "cans ({size}) of steak",
    "large tins of steak ({size})",
  ] {
    sheet = doubled("[3 {rest}]")
    expect step_text(sheet) == "6 {rest}" and said(sheet).is_empty()
    expect to_buy(sheet).starts_with("6 ") and to_buy(sheet).contains("steak")
  }
}

test "a number that doesn't grow with the servings is no second amount" {
  note = each(
    ", one at a time",
    " (2 per person)",
    " (2 each)",
    ", cut into 6 or 8 wedges",
    " (3 x 2 cm)",
    ", 2-3 cm wide",
    " (2\" wide)",
    " or a similar root",
    ", a large variety",
    " (two inches wide)",
    ", one hour in water",
    ", two thirds sliced",
  )
  sheet = doubled("[500 g potatoes{note}] [1 pack tortillas (8)]")
  expect step_text(sheet) == "1 kg potatoes{note} 2 packs tortillas (8)" and said(sheet).is_empty()
}

test "a choice of sizes or of kinds is no second amount" {
  rest = each(
    "large or medium leeks",
    "(1 or 2 lb) trout",
    "x 6 or 8 inch tortillas",
    "large (size 1 or 2) eggs",
    "(400 g or 14 oz) cans beans",
    "cans beans (400 g, or 14 oz)",
    "packs tortillas (8 or 10)",
    "(6 rib) racks of lamb",
    "leeks or a similar vegetable",
    "steaks, thick or 200 g each",
    "leeks, whole or 2 cm thick",
  )
  sheet = doubled("[3 {rest}]")
  expect step_text(sheet) == "6 {rest}" and said(sheet).is_empty()
}

expect said(doubled("[parsley or a fresh herb] [90 g cod or a thick white fish]")).is_empty()

test "a name that only sounds like an amount is listed" {
  name = each(
    "Chinese five spice",
    "five-spice powder",
    "three-cheese blend",
    "splash of half and half",
    "pecan halves",
    "grade A syrup",
    "juice of a few limes",
  )
  note = each("", ", one at a time", " for a 20 cm tin", " (00)", " (70% or more)", ", a good one")
  sheet = doubled("[{name}{note}]")
  expect to_buy(sheet) == name and said(sheet).is_empty()
}
