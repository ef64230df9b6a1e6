// Everyday wording, from what the cook types to what the card says.
import ./card
import ./fraction { Fraction }
import ./helpers {
  Letters, UpToTwelve, doubled, expect_counted, for_servings, is_refused, is_twin, listed, said,
  shown_for, step_text, to_buy,
}
import ./marks
import ./measure

test "a number and a half is one amount" {
  sheet = doubled("Add [1 and 1/2 cups milk] and [a cup and a half of cream].")
  expect to_buy(sheet) == "3 cups milk; 3 cups cream"
  expect step_text(sheet) == "Add 3 cups milk and 3 cups of cream."
  expect said(sheet).is_empty()
}

test "a whole number and a fraction come to their sum, however they're worded" (whole: UpToTwelve) {
  (part, figures) = each(
    ("1/2", "1/2"),
    ("¾", "3/4"),
    ("a half", "1/2"),
    ("a quarter", "1/4"),
    ("two thirds", "2/3"),
    ("three-quarters", "3/4"),
  )
  unit = each("cups", "lb", "pints")
  words = each("{whole} and {part} {unit}", "{whole} {unit} and {part}")
  sheet = doubled("[{words} of milk]")
  plain = doubled("[{whole} {figures} {unit} of milk]")
  expect (to_buy(sheet), step_text(sheet)) == (to_buy(plain), step_text(plain))
  expect said(sheet).is_empty()
}

test "a mark with a second amount is flagged, unless it's a twin" {
  sheet = doubled("Add [1 cup flour (120 g)], [1 cup (2 sticks) butter] and [2 eggs plus 1 yolk].")
  expect to_buy(sheet) == "2 cups flour (240 g); 2 cups butter (4 sticks)"
  expect step_text(sheet)
    == "Add 2 cups flour (240 g), 2 cups (4 sticks) butter and 2 eggs plus 1 yolk."
  expect said(sheet).size == 1 and is_refused("2 eggs plus 1 yolk")
}

test "a size is no second amount" {
  sheet = doubled(
    "Add [1 can tomatoes (400 g)], [2 salmon fillets (150 g each)], [4 (6 oz) steaks] and [1 lemon, cut into 8 wedges]."
  )
  expect step_text(sheet)
    == "Add 2 cans tomatoes (400 g), 4 salmon fillets (150 g each), 8 (6 oz) steaks and 2 lemons, cut into 8 wedges."
  expect said(sheet).is_empty()
}

test "an amount in two units is still one amount" {
  sheet = doubled("[1 lb 2 oz beef] [1 cup plus 2 tbsp milk]")
  expect to_buy(sheet) == "2¼ lb beef; 2¼ cups milk" and said(sheet).is_empty()
}

const weights_and_volumes: List<Text> = [
  "120 g", "120g", "1.5 KG", "1 lb 2 oz", "6-oz", "8 fl oz", "8 fl. oz.", "½ cup", "1 and 1/2 cups",
  "2 heaped tbsp", "half a pint", "a quarter of a cup", "two hundred grams", "twenty ml", "500 mg",
  "150-200 g", "150 g/5 oz",
]

test "a weight, a volume or sticks are never left behind when an amount is scaled" {
  second = each(weights_and_volumes + ["2 sticks", "a stick", "half a stick"])
  first = each("100 g", "1 cup", "1 stick", "2 slices", "half a pint of", "2", "half the", "the")
  for words in [
    "{first} butter, about {second} in all",
    "{first} butter or {second} lard",
    "{first} butter for the top ({second}), each cubed",
  ] {
    expect is_refused(words)
  }

  has_one_unit = first == "100 g" and second is "120 g" | "120g"
    or first == "1 cup" and second.contains("cup")
    or first == "1 stick" and second.contains("stick")
    or first == "half a pint of" and second == "half a pint"
  is_unread =
    second is "6-oz" | "8 fl. oz." | "two hundred grams" | "twenty ml" | "150-200 g" | "150 g/5 oz"
  is_flagged = has_one_unit or is_unread or first is "half the" | "the"
  var places: List<Text> = ["{first} butter (_)"]
  if first is not "2" | "half the" | "the" { places.push("{first} (about _) butter") }
  for words in places {
    expect if is_flagged { is_refused(words.replace("_", second)) } else { is_twin(words, second) }
  }
}

test "nor is anything that's added to an amount" {
  first = each("2 eggs", "100 g egg", "1 can eggs", "2 eggs,", "the remaining eggs")
  joiner = each(" plus ", " and ", " + ", "+", " PLUS about ")
  added = each("1 yolk", "one yolk", "a yolk", "half a yolk", "another yolk", "20 g yolk")
  expect is_refused("{first}{joiner}{added}")
}

test "a size stays as it's written, wherever it may stand" {
  size = each(weights_and_volumes)
  for rest in [
    "steaks ({size} each)",
    "steaks, about {size} each",
    "steaks ({size}) each",
    "({size}) steaks",
    "(about {size}) steaks",
    "x {size} steaks",
    "large ({size}) steaks",
    "cans ({size}) of steak",
    "large tins of steak ({size})",
  ] {
    sheet = doubled("[3 {rest}]")
    expect step_text(sheet) == "6 {rest}" and said(sheet).is_empty()
    expect to_buy(sheet).starts_with("6 ") and to_buy(sheet).contains("steak")
  }
}

test "the other eggs come from the eggs that I have" {
  sheet = doubled("Take [3 eggs]. Beat [1 of the eggs]. Boil [the other two eggs].")
  expect to_buy(sheet) == "6 eggs"
  expect step_text(sheet).ends_with("Boil the other 4 eggs.") and said(sheet).is_empty()

  overdrawn = doubled("Take [3 eggs]. Beat [1 of the eggs]. Boil [the other three eggs].")
  expect to_buy(overdrawn) == "6 eggs"
  expect said(overdrawn).has("“the other 6 eggs” takes 2 more than remains.")
}

test "the remaining two thirds are two thirds of the total" {
  sheet = doubled(
    "Weigh [300 g sugar]. Add [a third of the sugar], then [the remaining two thirds of the sugar]."
  )
  expect to_buy(sheet) == "600 g sugar"
  expect step_text(sheet)
    .ends_with("a third of the sugar (200 g), then the remaining two thirds of the sugar (400 g).")
  expect said(sheet).is_empty()
}

test "half the remaining sugar is half of what's left" {
  sheet = doubled("[300 g sugar] [a third of the sugar] [half the remaining sugar]")
  expect step_text(sheet).ends_with("half the remaining sugar (200 g)")
}

// Each method buys 12 eggs and leaves 3 of them, which are a quarter.
const three_eggs_left: List<Text> = [
  "Take [12 eggs]. Beat [9 of the eggs].",
  "Take [12 eggs]. Beat [three quarters of the eggs]. Glaze with [2 eggs].",
  "Take [12 eggs]. Set aside [a quarter of the eggs]. Beat [the remaining eggs].",
]

test "what remains is taken exactly, and nothing more is bought, however it's worded" {
  start = each(three_eggs_left)
  which = each("the remaining", "the other", "The Other", "the last", "remaining")
  (written, shown) = each(
    ("eggs", "eggs (6)"),
    ("3 eggs", "6 eggs"),
    ("three of the eggs", "6 of the eggs"),
    ("quarter of the eggs", "quarter of the eggs (6)"),
    ("1/4 of the eggs", "1/4 of the eggs (6)"),
    ("two eighths of the eggs", "two eighths of the eggs (6)"),
  )
  sheet = doubled("{start} Boil [{which} {written}]")
  expect to_buy(sheet) == to_buy(doubled(start))
  expect step_text(sheet).ends_with("Boil {which} {shown}") and said(sheet).is_empty()
}

test "no way to speak of an earlier amount adds to the list" {
  start = "Take [400 g sugar]. Reserve [half the sugar]."
  which =
    each("the", "the other", "the last", "that", "remaining", "remainder of the", "last of the")
  for amount in ["", "50 g of ", "50 g from ", "half ", "half of ", "all ", "half a cup of "] {
    for part in [
      "", "100 g ", "half of the ", "two thirds of the ", "half of 200 g ", "half cup of ",
    ] {
      expect to_buy(doubled("{start} Add [{amount}{which} {part}sugar]")) == "800 g sugar"
    }
  }
}

test "another adds to the list" {
  expect to_buy(doubled("Take [3 eggs]. Add [another 2 eggs].")) == "10 eggs"

  sheet = doubled("Take [3 eggs]. Add [another egg].")
  expect to_buy(sheet) == "8 eggs" and step_text(sheet).ends_with("Add another 2 eggs.")
}

test "one more of anything is the same with or without its number" {
  more = each("another", "Another", "a further", "an extra")
  what = each("egg", "large egg, beaten", "cup of milk", "pinch of salt", "of the eggs")
  sheet = doubled("[3 eggs] [{more} {what}]")
  plain = doubled("[3 eggs] [{more} 1 {what}]")
  expect (to_buy(sheet), step_text(sheet), said(sheet))
    == (to_buy(plain), step_text(plain), said(plain))
}

test "an amount in words that can't be scaled is flagged" {
  sheet = doubled("Add [juice of half a lemon], [zest of one orange] and [cream of tartar].")
  expect to_buy(sheet) == "cream of tartar"
  expect sheet.notices.map(notice => copy notice.marks) == [[0], [1]]
  expect is_refused("juice of a lemon")
}

test "an amount that doesn't begin its mark is flagged, in words as in figures" {
  amount = each(
    "1",
    "a",
    "One",
    "two",
    "twenty-four",
    "half",
    "half a",
    "a quarter of a",
    "one-and-a-half",
    "another",
    "a dozen",
    "half a pound of",
  )
  for start in [
    "juice of", "zest and juice of", "juice from", "the juice of", "juice of about", "salt plus",
  ] {
    expect is_refused("{start} {amount} lemon")
  }
}

test "so is an amount that comes after its name, or after some other word" {
  expect is_refused(
    each(
      "flour (120 g)",
      "flour, half a cup",
      "eggs (2)",
      "eggs, two large",
      "salt, a pinch",
      "just one egg",
      "scant half cup milk",
    )
  )
}

test "a name that only sounds like an amount is listed" {
  name = each(
    "Chinese five spice",
    "five-spice powder",
    "three-cheese blend",
    "splash of half and half",
    "pecan halves",
    "grade A syrup",
    "juice of a few limes",
  )
  note = each("", ", one at a time", " for a 20 cm tin", " (00)", " (70% or more)", ", a good one")
  sheet = doubled("[{name}{note}]")
  expect to_buy(sheet) == name and said(sheet).is_empty()
}

test "a vague portion is flagged, and takes nothing" {
  vague = each("some of the sugar", "a little of the sugar", "most of the sugar")
  sheet = doubled("Weigh [200 g sugar]. Add [{vague}], then [the remaining sugar].")
  expect to_buy(sheet) == "400 g sugar"
  expect said(sheet) == ["“{vague}” needs an amount. Give a share, a weight or a measure."]
  expect step_text(sheet).ends_with("Add {vague}, then the remaining sugar (400 g).")
}

fn takes_nothing_and_says_so(portion: Str) -> Bool {
  sheet = doubled("Weigh [200 g caster sugar]. Add [{portion}], then [the remaining sugar].")
  to_buy(sheet) == "400 g caster sugar"
    and step_text(sheet).ends_with("the remaining sugar (400 g).")
    and said(sheet) is [message]
    and message.contains("needs an amount")
}

test "a part that can't be measured is flagged, and is never bought" {
  part = each(
    "Some of",
    "a little more of",
    "a bit of",
    "a few spoons of",
    "a lot of",
    "a spoonful of",
    "2 heaped ladles of",
    "nearly all",
    "what's left of",
  )
  whole = each("the sugar", "the caster sugar, sifted", "the remaining sugar", "reserved sugar")
  expect takes_nothing_and_says_so("{part} {whole}")
}

test "no word for a part of an earlier amount puts it on the list" (letters: Letters) {
  word = letters.map(letter => "{Char('a' + letter % 26)}").join("")
  count = each("", "a ", "2 ", "1 cup ", "some ")
  expect to_buy(doubled("[200 g sugar] [{count}{word} of the sugar]")) == "400 g sugar"
}

test "a name with of in it is still listed" {
  sheet = doubled("[100 g hen of the woods] [fruits of the forest] [a bit of butter] [some salt]")
  expect to_buy(sheet) == "200 g hen of the woods; fruits of the forest; butter; salt"
  expect said(sheet).is_empty()
}

const vocabulary: List<Text> = [
  "the ", "other ", "last ", "remaining ", "reserved ", "another ", "some ", "of ", "from ", "a ",
  "half ", "two ", "thirds ", "and ", "plus ", "1/2 ", "0 ", "2", "g ", "cup ", "can ", "each ",
  "large ", "eggs ", "É", "İ", "(", ") ", ", ", "-",
]

test "any mix of these words gives a sheet, and the other ones are never bought" (
  choices: List<u8>,
) {
  words = choices.first_items(8).map(choice => vocabulary[choice % vocabulary.size]).join("")
  start = "Take [6 eggs]. Keep [half the eggs] back."
  expect to_buy(doubled("{start} Add [{words}].")).contains("eggs")
  expect to_buy(doubled("{start} Add [the other {words}].")) == "12 eggs"
}

test "an x keeps a count apart from the size that follows it" {
  step = "Add [a 400 g can of tomatoes]."
  expect step_text(doubled(step)) == "Add 2 x 400 g cans of tomatoes."
  expect listed(doubled(step)) == ["2 x 400 g cans of tomatoes"]
  expect step_text(for_servings(step, 4)) == "Add a 400 g can of tomatoes."
  expect listed(for_servings(step, 4)) == ["1 x 400 g can of tomatoes"]
}

test "a count never runs into a figure, on the list or in a scaled step" (servings: UpToTwelve) {
  count = each("4", "four")
  size = each("400 g", "400g", "1.5 kg", "6-oz", "9 inch", ".5 lb", "70%")
  sheet = for_servings("[{count} {size} trout]", servings)
  expect to_buy(sheet) == "{servings} x {size} trout"
  expect step_text(sheet) == if servings == 4 { "{count} {size} trout" } else { to_buy(sheet) }
}

test "nor does a count that's a sum, a share or a portion" {
  expect listed(doubled("[a 1/2 lb trout] [a 1/2 lb trout]"))[0] == "4 x 1/2 lb trout, divided"
  expect step_text(doubled("[half a 400 g can]")) == "1 x 400 g can"
  expect step_text(doubled("[half of two 400 g cans]")) == "half of 4 x 400 g cans (2)"
  expect step_text(doubled("[two 400 g cans] [the other two 400 g cans]"))
    .ends_with("the other 4 x 400 g cans")
}

test "no x is added where something already parts the two figures" {
  rest = each("g 70% chocolate", "g 00 flour", "x 400 g cans", "(6 oz) steaks", "large 6 oz steaks")
  sheet = doubled("[2 {rest}]")
  expect to_buy(sheet) == "4 {rest}" and step_text(sheet) == "4 {rest}"
}

test "a heaped spoon or a packed cup is a measure" {
  sheet = doubled(
    "Add [1 heaped tbsp flour], [1 packed cup brown sugar] and [100 g flour]. Measure [3 heaped tbsp cocoa]. Add [a third of the cocoa], then [the remaining cocoa]."
  )
  expect listed(sheet) == [
    "2 heaped tbsp + 200 g flour, divided",
    "2 packed cups brown sugar",
    "6 heaped tbsp cocoa, divided",
  ]
  expect step_text(sheet)
    .ends_with("a third of the cocoa (2 heaped tbsp), then the remaining cocoa (4 heaped tbsp).")
  expect said(sheet).is_empty()
}

test "a packed cup is scaled as closely as a plain one" {
  sheet = for_servings("[3/4 packed cup brown sugar]", 6)
  expect to_buy(sheet) == "1⅛ packed cups brown sugar" and step_text(sheet) == to_buy(sheet)
}

const fills: List<Text> = [
  "heaped", "heaping", "level", "rounded", "scant", "generous", "packed", "firmly packed",
]

// 4 tsp would become tablespoons at 12 servings, and 48 tsp or 16 tbsp a cup.
test "a filled measure keeps its word and its unit at any servings" {
  fill = each(fills)
  (written, one, several) = each(
    ("tsp", "tsp", "tsp"),
    ("Tablespoons of", "tbsp", "tbsp"),
    ("cups", "cup", "cups"),
    ("dessertspoons", "dessertspoon", "dessertspoons"),
  )
  for servings in [1, 2, 3, 12, 16, 48] {
    amount = "{servings} {fill} {if servings == 1 { one } else { several }}"
    sheet = for_servings("[4 {fill} {written} oats] [all the oats]", Servings(servings))
    expect to_buy(sheet) == "{amount} oats" and said(sheet).is_empty()
    expect step_text(sheet).replace(" of ", " ") == "{amount} oats all the oats ({amount})"
  }

  expect to_buy(for_servings("[1 {fill} {written} oats]", 1)) == "¼ {fill} {one} oats"
}

test "a filled measure is added to, and taken from, only the very same one" {
  measures = ["heaped tbsp", "heaping tbsp", "level tbsp", "heaped tsp", "tbsp", "ml"]
  (first, second) = (each(measures[..4]), each(measures))
  sum = doubled("[3 {first} oil] [1 {second} oil]")
  portion = doubled("[3 {first} oil] [1 {second} of the oil] [the remaining oil]")
  if first == second {
    expect to_buy(sum) == "8 {first} oil"
    expect step_text(portion).ends_with("(4 {first})") and said(portion).is_empty()
  } else {
    expect to_buy(sum) == "6 {first} + 2 {second} oil"
    expect step_text(portion).ends_with("(6 {first})")
    expect said(portion) is [message] and message.contains("can't be taken from 6 {first}.")
    expect said(doubled("[90 {second} oil] [1 {first} of the oil]"))[0].contains("can't be taken")
  }
}

test "a filled measure is no ingredient, and is noticed as a second amount" {
  fill = each(fills)
  expect said(doubled("[1 {fill} cup]")) == ["“1 {fill} cup” doesn't name an ingredient."]
  expect is_refused("100 g sugar, 1 {fill} cup") and is_refused("1 {fill} cup sugar, 100 g")
  expect is_twin("100 g sugar (_)", "1 {fill} cup") and is_twin("1 {fill} cup sugar (_)", "100 g")
  expect to_buy(doubled("[1 {fill} lettuce]")) == "2 {fill} lettuces"
}

const name_vocabulary: List<Text> = [
  "large ", "large, ", "3 ", "cm ", "x ", "to ", "in ", "of ", "half ", "(", ") ", "finely ",
  "chopped ", "and ", "cut ", "into ", "Leaf ", "slices ", "heaped ", "é ", "İ ", ", ", "-",
]

test "whatever follows a count, scaling changes the end of one word at most" (choices: List<u8>) {
  rest =
    choices.first_items(8).map(choice => name_vocabulary[choice % name_vocabulary.size]).join("")
  for (count, servings) in [(1, 8), (2, 2)] {
    written = "fat {rest} egg".words().map(word => copy word)
    shown = step_text(for_servings("[{count} fat {rest} egg]", Servings(servings)))
      .words()
      .map(word => copy word)
    expect shown.size == written.size + 1

    changed = List
      .filled_by(written.size, at => (written[at], shown[at + 1]))
      .filter(pair => pair.0 != pair.1)
    expect changed.size <= 1
    expect changed.all(pair => pair.0.lower_ascii() is not "finely" | "chopped")
      and changed.all(pair => pair.1.starts_with(pair.0.first_chars(3)))
  }
}

test "a count that scaling would leave behind is flagged" {
  expect is_refused("500 g potatoes, about 4") and is_refused("1 large onion or 2 small")
  expect is_refused("2 —3 eggs") and is_refused("10 to fifteen olives")
  expect is_refused("up to 2 eggs")
  expect step_text(doubled("[⅕ cup oil]")) != "⅕ cup oil"
}

test "a count that's given as a note or as a choice is flagged" {
  first = each("500 g potatoes", "2 cups potatoes", "2 large potatoes", "half the potatoes")
  count = each("4", "four", "about 4", "3-4", "3 or 4", "1½") + each("", " small", " yams")
  words = first + each(" (_)", ", _", " or _", " (or _)")
  if words is "500 g potatoes (_)" | "2 cups potatoes (_)"
      and count is "4" | "four" | "about 4" | "1½" {
    expect is_twin(words, count)
  } else {
    expect is_refused(words.replace("_", count))
  }
}

test "a number that doesn't grow with the servings is no second amount" {
  note = each(
    ", one at a time",
    " (2 per person)",
    " (2 each)",
    ", cut into 6 or 8 wedges",
    " (3 x 2 cm)",
    ", 2-3 cm wide",
    " (2\" wide)",
    " or a similar root",
    ", a large variety",
    " (two inches wide)",
    ", one hour in water",
    ", two thirds sliced",
  )
  sheet = doubled("[500 g potatoes{note}] [1 pack tortillas (8)]")
  expect step_text(sheet) == "1 kg potatoes{note} 2 packs tortillas (8)" and said(sheet).is_empty()
}

test "each fraction that has a character of its own is scaled" {
  (glyph, figures) = each(
    ("⅕", "1/5"),
    ("⅖", "2/5"),
    ("⅗", "3/5"),
    ("⅘", "4/5"),
    ("⅐", "1/7"),
    ("⅑", "1/9"),
    ("⅒", "1/10"),
  )
  whole = each("", "1 ")
  expect doubled("[{whole}{glyph} kg flour]") == doubled("[{whole}{figures} kg flour]")
}

test "a no-break space from a pasted recipe doesn't hide an amount" {
  expect to_buy(doubled("[1 cup flour (120\u{a0}g)]")) == "2 cups flour (240 g)"
  expect to_buy(doubled("[200 g sugar] [half\u{a0}the sugar] [an\u{a0}egg]"))
    == "400 g sugar; 2 eggs"
}

test "any kind of space in a mark means what a plain one does" (choices: List<u8>) {
  words = choices.first_items(8).map(choice => vocabulary[choice % vocabulary.size]).join("")
  space = each("\u{a0}", "\u{2009}", "\u{202f}", "\u{3000}")
  for mark in ["half the eggs", "{words.replace("/2 ", "/2 x ").replace("0 ", "0 x ")} eggs"] {
    expect doubled("[6 eggs] [{mark.replace(" ", space)}]") == doubled("[6 eggs] [{mark}]")
  }
}

test "but between two figures it may be part of one number, so the mark is flagged" {
  expect is_refused("1{each("\u{a0}", "\u{2009}", "\u{202f}")}500 g flour")
}

test "months aren't scaled" {
  expect step_text(doubled("Freeze for up to [3 months].")) == "Freeze for up to 3 months."
}

test "bare names add one extra to a measured item, wherever they come" {
  (before, after) = (each(0..3), each(0..3))
  sheet = doubled("{"[salt] ".repeat(before)}[1 tsp salt]{" [salt]".repeat(after)} [the salt]")
  expect listed(sheet) == [if before + after == 0 { "2 tsp salt" } else { "2 tsp + extra salt" }]
}

test "the card names what it took as made along the way" {
  sheet = doubled(
    "Chop [the parsley] and set aside. Boil [200 g pasta]. Reserve [100 ml of the pasta water]. Add [the reserved pasta water] and [the parsley]."
  )
  expect card.write(sheet)
    .contains("- 400 g pasta\n\nMade as you go: parsley, pasta water\n\nMethod\n")
  expect listed(sheet) == ["400 g pasta"] and said(sheet).is_empty()
  expect not card.write(doubled("Boil [200 g pasta].")).contains("Made as you go")
}

test "oven chips and day-old rolls are food" {
  sheet = doubled(
    "Add [4 oven chips], [4 oven-ready lasagne sheets] and [2 day-old rolls]. Chill for [2 days], and bake at [200 fan]."
  )
  expect listed(sheet) == ["8 oven chips", "8 oven-ready lasagne sheets", "4 day-old rolls"]
  expect step_text(sheet).ends_with("4 day-old rolls. Chill for 2 days, and bake at 200 fan.")
  expect said(sheet) == ["2 days", "200 fan"].map(
    words => "“{words}” is a time or a temperature, so it isn't scaled. It needs no brackets."
  )
}

test "a word of time or heat that describes a food is like any other word" {
  word = each("oven", "Oven-Ready", "oven-baked", "day-old", "week-old", "large day-old")
  expect_counted("{word} ", "roll", "rolls", note: each("", ", split", " for the oven"))
  expect said(doubled("[4 {word} rolls] [1 of the {word} rolls] [the other 3 {word} rolls]"))
    .is_empty()
  expect is_refused("2 buns plus 4 {word} rolls") and is_refused("200 g bread (4 {word} rolls)")
}

test "a time or a temperature is left alone, whatever words follow it" {
  start = each(
    "200 oven",
    "90 in the oven",
    "180 fan oven",
    "40 C oven",
    "2 days",
    "a 10 minute",
    "5 oven minutes",
  )
  words = start + each("", " setting", " ahead", " or so", " until golden", ", covered")
  sheet = doubled("[{words}]")
  expect step_text(sheet) == words and sheet.items.is_empty()
  expect said(sheet) is [message] and message.contains("is a time or a temperature")
}

fn yield_for(line: Str, servings: Servings) -> Text? {
  Sheet.new(recipe.read(line), servings).yield_line
}

test "one loaf and one knife have their endings" {
  expect yield_for("Makes 1 loaf", 2) == "Makes 2 loaves"

  sheet = Sheet.new(recipe.read("Makes 2 loaves\nUse [2 knives]."), 1)
  expect sheet.yield_line == "Makes 1 loaf"
  expect listed(sheet) == ["1 knife"] and step_text(sheet) == "Use 1 knife."
}

test "what a recipe makes agrees with its count, and no other word changes" {
  (one, several) = each(
    ("large Loaf", "large Loaves"),
    ("meatloaf", "meatloaves"),
    ("marzipan knife", "marzipan knives"),
    ("pasty", "pasties"),
    ("jar of jam", "jars of jam"),
    ("litre soup", "litres soup"),
    ("pound of fudge", "pounds of fudge"),
    ("kg jam", "kg jam"),
    ("L", "L"),
    ("dozen buns", "dozen buns"),
    ("", ""),
  )
  after = each(
    "",
    ".",
    ", sliced",
    " (small)",
    " for the table",
    " as a starter",
    " per person",
    " - freezes well",
  )
  verb = each("Makes", "makes:")
  (single, pair) = ("{verb} 1 {one}".trim_end() + after, "{verb} 2 {several}".trim_end() + after)
  expect yield_for(single, 2) == pair and yield_for(pair, 1) == single
  expect yield_for(single, 1) == single and yield_for(pair, 3) == pair.replace("2", "3")
}

expect yield_for("Makes 2 loaf", 3) == "Makes 3 loaf"
expect yield_for("Serves 1 generously", 2) == "Serves 2 generously"

test "a range of servings is scaled by its first number" {
  (line, servings, shown, rice) = each(
    ("Serves 4-6", 5, "Serves 5-8", "125 g rice"),
    ("Makes 12 to 16 buns", 9, "Makes 9 to 12 buns", "75 g rice"),
    ("Serves 4 or 5", 1, "Serves 1", "25 g rice"),
  )
  sheet = Sheet.new(recipe.read("{line}\nBoil [100 g rice]."), Servings(servings))
  expect sheet.yield_line == shown and listed(sheet) == [rice] and said(sheet).is_empty()
}

test "a choice of two counts is flagged, but a range or a choice of sizes isn't" {
  sheet = doubled(
    "Add [1 large or 2 small onions], [1 large (or two small) leek], [1 or 2 small chillies] and [2 large or medium eggs]."
  )
  expect step_text(sheet)
    .starts_with("Add 1 large or 2 small onions, 1 large (or two small) leek, 2-4")
  expect listed(sheet) == ["2-4 small chillies", "4 large or medium eggs"]
  expect said(sheet) == ["1 large or 2 small onions", "1 large (or two small) leek"].map(
    words => "“{words}” isn't listed or scaled. Begin it with one plain amount."
  )
}

test "a choice of two amounts is flagged, wherever the name stands" {
  first = each("1 large", "two fresh", "1-2 big", "half a large", "1 x 800 g", "one 28-oz")
  name = each("onions", "cans tomatoes")
  for second in [
    "2 small", "two", "about 3 medium", "2-3 small", "3 or 4 dried", "half a jumbo", "a whole",
    "200 g small", "200-300 g frozen", "2 x 400 g", "two 14-oz", "2 (14 oz)",
  ] {
    // One weight straight after another may be the same size in other units.
    if second.starts_with("200") and first is "1 x 800 g" | "one 28-oz" { continue }

    for words in [
      "_ or {second} {name}",
      "_ (or {second}) {name}",
      "_, OR {second}, {name}",
      "_ {name} or {second}",
    ] {
      expect is_refused(words.replace("_", first))
    }
  }
}

test "so is one that has some other link than or" {
  words = each("1 large (_) leek", "1 large, _ leeks", "1 large/_ leeks", "1 large to _ leeks")
  expect is_refused(words.replace("_", each("2 small", "two small", "2-3 small")))
}

test "a choice of sizes or of kinds is no second amount" {
  rest = each(
    "large or medium leeks",
    "(1 or 2 lb) trout",
    "x 6 or 8 inch tortillas",
    "large (size 1 or 2) eggs",
    "(400 g or 14 oz) cans beans",
    "cans beans (400 g, or 14 oz)",
    "packs tortillas (8 or 10)",
    "(6 rib) racks of lamb",
    "leeks or a similar vegetable",
    "steaks, thick or 200 g each",
    "leeks, whole or 2 cm thick",
  )
  sheet = doubled("[3 {rest}]")
  expect step_text(sheet) == "6 {rest}" and said(sheet).is_empty()
}

expect said(doubled("[parsley or a fresh herb] [90 g cod or a thick white fish]")).is_empty()

test "half a potato isn't half of the potatoes" {
  step = "Peel [8 potatoes]. Grate [1 of the potatoes]. Mash [3 of the potatoes]. Boil [the remaining potatoes]."
  expect shown_for(step, 2).1
    == "Peel 4 potatoes. Grate ½ of one of the potatoes. Mash 1½ of the potatoes. Boil the remaining potatoes (2)."
  expect shown_for(step, 4).1.contains("Grate 1 of the potatoes.")
}

// "½ of the potatoes" is a share, to a cook and to the editor alike.
fn reads_as_share(words: Str) -> Bool { marks.read(words).meaning is :portion(:of_total(_)) }

test "a scaled count never reads as a share, in a step or in a notice" (
  total: UpToTwelve,
  taken: UpToTwelve,
  servings: UpToTwelve,
) {
  name = each("plums", "eggs")
  whole = each("of the", "Of The", "of those", "of the remaining") + " {name}"
  sheet = for_servings("[{total + 1} {name}] [{taken} {whole}]", servings)
  shown = sheet.steps[0][3].words
  count = (measure.read(shown) else panic("it begins with a count")).0.amount
  expect not reads_as_share(shown)
  expect shown.ends_with(" of one {whole}") == count.is_below(Fraction.of(1))

  for message in said(sheet) {
    if message.cut_text(" is left over") is (left, some(_)) {
      expect not reads_as_share(left)
    } else {
      expect message.starts_with("“{shown}”")
    }
  }
}

test "a share that I wrote, or an amount that has its unit, gets no more words" {
  (total, words, shown) = each(
    ("8", "1/4 of the plums", "1/4 of the plums (1)"),
    ("2", "half of the plums", "half of the plums (½)"),
    ("2 cups", "1 cup of the plums", "½ cup of the plums"),
    ("2 dozen", "1 dozen of the plums", "½ dozen of the plums"),
    ("2", "the other 1 plum", "the other ½ plum"),
  )
  expect for_servings("[{total} plums] [{words}]", 2).steps[0][3].text() == shown
}

test "a notice gives part of one as a share only if there's just the one" {
  (servings, left) = each(
    (4, "¼ of the lemon"),
    (8, "½ of one of the lemons"),
    (2, "⅛ of one of the lemons"),
    (16, "1 of the lemon"),
  )
  expect said(for_servings("[1 lemon] [three quarters of the lemon]", Servings(servings)))
    == ["{left} is left over, and never used."]
}
