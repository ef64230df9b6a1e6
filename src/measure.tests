import ./helpers { UpToTwelve, doubled, said, step_text, to_buy }

type Small = u8 where it > 0

// Reads a measure, multiplies it and writes it again.
fn rewritten(text: Str, top: u64 = 1, bottom: u64 = 1) -> Text {
  (found, "") = read(text) else panic("it isn't just a measure")
  Measure { ..found, amount: found.amount.times(Fraction.of(top, bottom)) }.write()
}

expect read("100g butter") == (Measure { amount: Fraction.of(100), unit: units.gram }, " butter")
expect read("2 large eggs") == (Measure { amount: Fraction.of(2), unit: units.item }, " large eggs")
expect read("a little oil") is none and read("apples") is none and read("ten-grain flour") is none

test "measures are read in figures and in words" {
  expect rewritten("Two Tablespoons") == "2 tbsp"
  expect rewritten("one and a half cups") == "1½ cups"
  expect rewritten("a pinch", 2) == "2 pinches"
  expect rewritten("4 fl oz.", 2) == "8 fl oz"
  expect rewritten("1 lb 4 oz") == "1¼ lb"
  expect rewritten("1 cup plus 4 tbsp") == "1¼ cups"
}

test "an amount moves to the unit that suits its size" {
  expect rewritten("1 tsp", 3) == "1 tbsp"
  expect rewritten("1 tbsp", 1, 2) == "1½ tsp"
  expect rewritten("2 tbsp", 2) == "4 tbsp"
  expect rewritten("4 tbsp", 4) == "1 cup"
  expect rewritten("1 cup", 1, 6) == "2 tbsp + 2 tsp"
  expect rewritten("¾ cup", 3, 2) == "1 cup + 2 tbsp"
  expect rewritten("500 g", 3) == "1½ kg"
  expect rewritten("1 kg", 1, 4) == "250 g"
  expect rewritten("3 dl", 1, 2) == "1½ dl"
  expect rewritten("12 oz", 3, 2) == "1 lb 2 oz"
}

test "what's written reads back as exactly the same amount" (top: u16, bottom: Small) {
  name = each("g", "kg", "dl", "l", "tsp", "tbsp", "cup", "oz", "lb", "clove")
  unit = units.named(name) else panic("it's a unit")
  amount = Fraction.of(top, bottom)
  written = Measure { amount, unit }.write()
  expect read(written) is some((found, ""))
    and found.amount == amount
    and found.unit.converts_to(unit)
}

test "a fraction of something else isn't added to the unit before it" {
  rest = each(" and 1/2 tsp salt", " and a half teaspoon", " and a half of a lemon", " and 2 eggs")
  text = "1 cup{rest}"
  expect read(text) == (Measure { amount: Fraction.of(240), unit: units.cup }, rest)
}

expect write_share(Fraction.of(1)) == "all" and write_share(Fraction.of(2)) == "2 lots"

test "a number and a half is one amount" {
  sheet = doubled("Add [1 and 1/2 cups milk] and [a cup and a half of cream].")
  expect to_buy(sheet) == "3 cups milk; 3 cups cream"
  expect step_text(sheet) == "Add 3 cups milk and 3 cups of cream."
  expect said(sheet).is_empty()
}

test "a whole number and a fraction come to their sum, however they're worded" (whole: UpToTwelve) {
  (part, figures) = each(
    ("1/2", "1/2"),
    ("¾", "3/4"),
    ("a half", "1/2"),
    ("a quarter", "1/4"),
    ("two thirds", "2/3"),
    ("three-quarters", "3/4"),
  )
  unit = each("cups", "lb", "pints")
  words = each("{whole} and {part} {unit}", "{whole} {unit} and {part}")
  sheet = doubled("[{words} of milk]")
  plain = doubled("[{whole} {figures} {unit} of milk]")
  expect (to_buy(sheet), step_text(sheet)) == (to_buy(plain), step_text(plain))
  expect said(sheet).is_empty()
}

test "an amount in two units is still one amount" {
  sheet = doubled("[1 lb 2 oz beef] [1 cup plus 2 tbsp milk]")
  expect to_buy(sheet) == "2¼ lb beef; 2¼ cups milk" and said(sheet).is_empty()
}

test "each fraction that has a character of its own is scaled" {
  (glyph, figures) = each(
    ("⅕", "1/5"),
    ("⅖", "2/5"),
    ("⅗", "3/5"),
    ("⅘", "4/5"),
    ("⅐", "1/7"),
    ("⅑", "1/9"),
    ("⅒", "1/10"),
  )
  whole = each("", "1 ")
  expect doubled("[{whole}{glyph} kg flour]") == doubled("[{whole}{figures} kg flour]")
}
