import ./helpers { doubled, expect_counted, for_servings, listed, said, step_text, to_buy }

test "a length after a count is a size" {
  step = "Add [a 3 cm piece of ginger] and [a 400 g can of tomatoes]."
  expect step_text(doubled(step)) == "Add 2 x 3 cm pieces of ginger and 2 x 400 g cans of tomatoes."
  expect listed(doubled(step)) == ["2 x 3 cm pieces of ginger", "2 x 400 g cans of tomatoes"]

  original = for_servings(step, 4)
  expect step_text(original) == "Add a 3 cm piece of ginger and a 400 g can of tomatoes."
  expect listed(original) == ["1 x 3 cm piece of ginger", "1 x 400 g can of tomatoes"]
}

const sizes_in_figures: List<Text> = [
  "3 cm", "3cm", "2.5 CM", "5 mm", "1 inch", "2-inch", "3 in", "2\"", "2-3 cm", "2 to 3 cm",
  "3 x 2 cm", "3 cm long", "3 cm (1 inch)", "400 g (14 oz)", "500 mg", "1 pint", "8 fl oz",
]

test "a size between a count and its name stays as it's written" {
  size = each(sizes_in_figures)
  for (one, several, after) in [("piece", "pieces", " of ginger"), ("leek", "leeks", "")] {
    sheet = doubled("[a {size} {one}{after}, peeled]")
    expect step_text(sheet) == "2 x {size} {several}{after}, peeled" and said(sheet).is_empty()
    expect to_buy(sheet) == "2 x {size} {several}{after}"
    expect_counted("x {size} ", one, several, after)
    expect_counted("large {size} ", one, several, after)
  }
}

test "so does one in words or in parentheses, or a length after the name" {
  size = each("three cm ", "half inch ", "half-inch ", "two inch (5 cm) ", "(3 cm long) ")
  expect_counted(size, "piece", "pieces", " of ginger")
  expect_counted("", "tortilla", "tortillas", each(" 20 cm", " 8 inches wide"))
}

test "a length with no count before it is an amount, and a half may be a noun" {
  expect step_text(doubled("[3 cm of ginger] [an inch of leek] [a half inch of mooli]"))
    == "6 cm of ginger 2 inches of leek 1 inch of mooli"
  expect_counted("peach ", "half", "halves")
}

test "half a ½ lb trout isn't half of 1½ lb" {
  expect to_buy(doubled("[half a ½ lb trout]")) == "1 x ½ lb trout"
}

test "a share of one thing is that share, whatever its size" {
  size = each(sizes_in_figures + ["½ lb", "1/2 pint", "3/4 inch", ".5 kg", "1½ lb"])
  (share, count) = each(("half a", "1"), ("1/2 a", "1"), ("a quarter of a", "½"))
  expect to_buy(doubled("[{share} {size} trout]")) == "{count} x {size} trout"
}
