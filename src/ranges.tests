import ./helpers {
  doubled, for_servings, is_refused, listed, parts_shown, said, step_text, to_buy, without_brackets,
}
import ./sheet { Sheet }

fn range_of(text: Str) -> Range { (read(text) else panic("it's a range")).0 }

test "a range is two rising numbers before one unit or name" {
  (low, high) = (each("2", "Two", "2.0"), each("3½", "3 1/2", "3.5", "three and a half"))
  link = each(" to ", " OR ", each("", " ") + each("-", "–") + each("", " "))
  unit = each("", " cups", " heaped tbsp")
  expect read("{low}{link}{high}{unit} oats") is some((range, " oats"))
    and range.write() == "2-3½{unit}"
}

test "nothing else is" {
  words = each(
    "1-1/2 cups",
    "3-2 eggs",
    "2-2 eggs",
    "2—3 eggs",
    "2 g to 3 g",
    "a 2-3 cm piece",
    "two-thirds",
    "one or two thirds",
    "¼ to a half lemon",
    "¼-½ of a lemon",
  )
  expect read(words) is none
}

test "ends with the same single unit share it, and its ending follows the high end" {
  (written, shown) = each(
    ("½ to 1 clove", "½-1 clove"),
    ("1 or 2 clove", "1-2 cloves"),
    ("1000-1500 g", "1-1½ kg"),
    ("800-1200 g", "800 g to 1.2 kg"),
    ("2-3 tsp", "2 tsp to 1 tbsp"),
    ("17-18 oz", "1 lb 1 oz to 1 lb 2 oz"),
    ("16-18 tbsp", "1 cup to 1 cup + 2 tbsp"),
  )
  expect range_of(written).write() == shown
}

test "ends that meet are one amount, and a low end of nothing is left out" {
  high = range_of("1-2 tbsp").high
  expect Range { low: high, high }.write() == "2 tbsp"
  expect range_of("0-2 tbsp").write() == "up to 2 tbsp"
}

test "both ends of a range are scaled, and the list adds end to end" {
  step = "Fry [2-3 cloves garlic], [1 or 2 chillies] and [400 to 600 g beef]. Add [1 clove garlic]."
  sheet = doubled(step)
  expect listed(sheet) == ["6-8 cloves garlic, divided", "2-4 chillies", "800 g to 1.2 kg beef"]
  expect step_text(sheet)
    == "Fry 4-6 cloves garlic, 2-4 chillies and 800 g to 1.2 kg beef. Add 2 cloves garlic."
  expect said(sheet).is_empty()
  expect step_text(for_servings(step, 4)) == without_brackets(step)
  expect to_buy(for_servings(step, 4)) == "3-4 cloves garlic; 1-2 chillies; 400-600 g beef"
  expect to_buy(for_servings("[2-3 tsp salt]", 4)) == "2-3 tsp salt"
  expect to_buy(doubled("[1-2 tbsp oil] [50 g (2 oz) oil] [2-4 tbsp oil]"))
    == "6-12 tbsp + 100 g oil"
}

test "the ending follows a range's high end" {
  (few, more) = each(
    ("½-1 large lemon", "1-2 large lemons"),
    ("½-1 clove", "1-2 cloves"),
    ("½-1 x 400 g can", "1-2 x 400 g cans"),
  )
  for (sheet, shown) in [(doubled("[{few}]"), more), (for_servings("[{more}]", 2), few)] {
    expect step_text(sheet) == shown and to_buy(sheet) == shown
  }

  expect step_text(for_servings("[4-5 pinches salt]", 1)) == "1 pinch salt"
}

fn oil_after(portion: Str) -> Sheet {
  doubled("Take [2-3 tbsp oil]. Heat [{portion}]. Add [the remaining oil].")
}

test "a share is taken of each end, and a measured portion comes off both" {
  (portion, shown, rest) = each(
    ("1 tbsp of the oil", "2 tbsp of the oil", "2-4 tbsp"),
    ("half the oil", "half the oil (2-3 tbsp)", "2-3 tbsp"),
    ("2 tbsp of the oil", "4 tbsp of the oil", "up to 2 tbsp"),
  )
  sheet = oil_after(portion)
  expect listed(sheet) == ["4-6 tbsp oil, divided"] and said(sheet).is_empty()
  expect step_text(sheet).ends_with("Heat {shown}. Add the remaining oil ({rest}).")
}

test "a portion is too much if it's more than remains at the low end" {
  sheet = oil_after("3 tbsp of the oil")
  expect said(sheet) == ["“6 tbsp of the oil” takes 2 tbsp more than remains."]
  expect step_text(sheet).ends_with("the remaining oil (4-6 tbsp).")
}

test "a rest whose low end is nothing can be left over, set aside or mixed" {
  start = "Take [2-3 tbsp oil]. Heat [2 tbsp of the oil]."
  expect said(doubled(start)) == ["up to 2 tbsp of the oil is left over, and never used."]
  expect parts_shown(doubled(start)) == ["4 tbsp", "up to 2 tbsp"]

  kept = "{start} Reserve [the remaining oil]."
  sheet = doubled("{kept} Add [half the reserved oil], then [the reserved oil].")
  expect step_text(sheet).ends_with("(up to 1 tbsp), then the reserved oil (up to 1 tbsp).")
  expect said(sheet).is_empty()
  for portion in ["1 tbsp of the reserved oil", "the reserved half of the oil"] {
    expect said(doubled("{kept} Add [{portion}].")) is [message]
      and message.ends_with("takes 2 tbsp more than remains.")
  }

  expect said(doubled("{kept} Add [half the reserved oil] and [all the reserved oil]."))
    .has("“all the reserved oil” takes up to 1 tbsp more than remains.")
  expect said(doubled("{start} Add [the other half of the oil mixture]."))
    == ["half of the oil mixture is left over, and never used."]
}

test "a share of a whole range can come from a share that was set aside, but not from a measure" {
  method = "Take [2-3 tbsp oil]. Reserve [_ of the oil]. Add [the remaining oil] and [the reserved half of the oil]."
  sheet = doubled(method.replace("_", "half"))
  expect step_text(sheet).ends_with("half of the oil (2-3 tbsp).") and said(sheet).is_empty()
  expect said(doubled(method.replace("_", "1½ tbsp"))) == [
    "“the reserved half of the oil” is a wider range than remains. Give a measure, or a share of what's left.",
  ]
}

test "a measured part is taken from the reserve that has just that much at both ends" {
  sheet = doubled(
    "Take [2-3 tbsp oil]. Reserve [1 tbsp of the oil] and [the remaining oil]. Add [the reserved 1 tbsp oil], then [the reserved oil]."
  )
  expect step_text(sheet).ends_with("(2-4 tbsp).") and said(sheet).is_empty()
}

test "a mark can give a range and take a share of it" {
  sheet = doubled("Heat [half of 2-3 tbsp oil], then [the remaining oil].")
  expect step_text(sheet)
    == "Heat half of 4-6 tbsp oil (2-3 tbsp), then the remaining oil (2-3 tbsp)."
  expect listed(sheet) == ["4-6 tbsp oil, divided"] and said(sheet).is_empty()
  expect step_text(doubled("[half of 2-4 cloves]")) == "half of 4-8 cloves (2-4)"
  expect is_refused("the other half of 2-3 tbsp oil")
}

// At 1, the ends of the reserve meet, and the measured portion takes all of it.
const garlic_start = "Take [8-9 cloves garlic]. Reserve [a quarter of the garlic]. "
  + "Add [the remaining garlic]. Add [2 cloves of the reserved garlic]"

test "a rest that rounding leaves with nothing has no amount in its step" {
  step = "{garlic_start}, then [the reserved garlic]."
  sheet = for_servings(step, 1)
  expect listed(sheet) == ["2-2¼ cloves garlic, divided"] and said(sheet).is_empty()
  expect step_text(sheet).ends_with("Add ½ clove of the reserved garlic, then the reserved garlic.")
  expect step_text(for_servings(step, 2)).ends_with("then the reserved garlic (up to ¼ clove).")
  expect said(for_servings(step, 2)).is_empty()
}

test "nor has it in a notice" {
  expect said(for_servings("{garlic_start}.", 1))
    == ["the rest of the garlic is left over, and never used."]
  again = "{garlic_start}. Reserve [the reserved garlic]. Add [4 g of the reserved garlic]."
  expect said(for_servings(again, 1))
    == ["“1 g of the reserved garlic” can't be taken from the rest. Use the same kind of unit."]
}

test "a range is scaled whole or flagged, however it's joined and spaced" {
  (low, high) = (each("2", "ten", "1½"), each("12", "twelve", "fifteen", "twenty-four"))
  link = each(" to ", " or ", each("", " ") + each("-", "–", "—") + each("", " "))
  expect is_refused("{high}{link}{low} olives") and is_refused("up to {high} olives")
  if link.contains("—") or high is "fifteen" | "twenty-four" {
    expect is_refused("{low}{link}{high} olives")
  } else {
    sheet = doubled("[{low}{link}{high} olives]")
    expect step_text(sheet) == step_text(doubled("[{low} olives]")).replace(" ", "-24 ")
    expect to_buy(sheet) == step_text(sheet) and said(sheet).is_empty()
  }
}

expect is_refused("¼ to half a lemon")

test "a range that can't be scaled whole is flagged" {
  expect is_refused(
    each(
      "3-2 eggs",
      "0-2 eggs",
      "2-3-4 eggs",
      "2-400 g cans",
      "1-2 lb 4 oz beef",
      "2-3 tbsp (30-45 ml) oil",
      "2-3 onions (about 400 g)",
      "1-2 g salt (a pinch)",
      "1 cup milk (or 200 ml cream)",
      "1 onion or 2 shallots",
    )
  )
}

test "so is a range as a portion, which takes nothing" {
  words = each("2-3 tbsp of the oil", "the remaining 2-3 tbsp oil", "¼ to ½ of the oil")
  sheet = doubled("[100 ml oil] [{words}] [the remaining oil]")
  expect step_text(sheet) == "200 ml oil {words} the remaining oil (200 ml)"
  expect said(sheet) == ["“{words}” isn't listed or scaled. Begin it with one plain amount."]
}

test "sizes and mixed numbers are neither twins nor ranges" {
  sheet = doubled(
    "Add [1-1/2 cups flour], [a 2-3 cm piece of ginger], [2 x 400g/14oz cans tomatoes], [1 can beans (400 g)], [2 fillets (150 g each)] and [4 (6 oz) steaks]."
  )
  expect said(sheet).is_empty()
    and listed(sheet) == [
      "3 cups flour",
      "2 x 2-3 cm pieces of ginger",
      "4 x 400g/14oz cans tomatoes",
      "2 cans beans",
      "4 fillets",
      "8 (6 oz) steaks",
    ]
}

test "a time or a temperature isn't scaled as a twin or a range" {
  words = each(
    "10-12 minutes",
    "180C/350F",
    "200 C (180 fan)",
    "200 C (400)",
    "1 to 2 hours",
    "180-200°C",
    "40-60 oven setting",
  )
  sheet = doubled("[{words}]")
  expect step_text(sheet) == words and sheet.items.is_empty()
  expect said(sheet) is [message] and message.contains("is a time or a temperature")
}
