fn range_of(text: Str) -> Range { (read(text) else panic("it's a range")).0 }

test "a range is two rising numbers before one unit or name" {
  (low, high) = (each("2", "Two", "2.0"), each("3½", "3 1/2", "3.5", "three and a half"))
  link = each(" to ", " OR ", each("", " ") + each("-", "–") + each("", " "))
  unit = each("", " cups", " heaped tbsp")
  expect read("{low}{link}{high}{unit} oats") is some((range, " oats"))
    and range.write() == "2-3½{unit}"
}

test "nothing else is" {
  words = each(
    "1-1/2 cups",
    "3-2 eggs",
    "2-2 eggs",
    "2—3 eggs",
    "2 g to 3 g",
    "a 2-3 cm piece",
    "two-thirds",
    "one or two thirds",
    "¼ to a half lemon",
    "¼-½ of a lemon",
  )
  expect read(words) is none
}

test "ends with the same single unit share it, and its ending follows the high end" {
  (written, shown) = each(
    ("½ to 1 clove", "½-1 clove"),
    ("1 or 2 clove", "1-2 cloves"),
    ("1000-1500 g", "1-1½ kg"),
    ("800-1200 g", "800 g to 1.2 kg"),
    ("2-3 tsp", "2 tsp to 1 tbsp"),
    ("17-18 oz", "1 lb 1 oz to 1 lb 2 oz"),
    ("16-18 tbsp", "1 cup to 1 cup + 2 tbsp"),
  )
  expect range_of(written).write() == shown
}

test "ends that meet are one amount, and a low end of nothing is left out" {
  high = range_of("1-2 tbsp").high
  expect Range { low: high, high }.write() == "2 tbsp"
  expect range_of("0-2 tbsp").write() == "up to 2 tbsp"
}
