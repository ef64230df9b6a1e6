import ./helpers { doubled, listed, said, step_text, to_buy }

test "half sugar is half the sugar, but half lemon is half a lemon" {
  sheet = doubled("Weigh [100 g sugar]. Add [half sugar], then [the remaining sugar].")
  expect listed(sheet) == ["200 g sugar, divided"] and said(sheet).is_empty()
  expect step_text(sheet).ends_with("Add half sugar (100 g), then the remaining sugar (100 g).")
  expect to_buy(doubled("Squeeze [1 lemon]. Slice [half lemon].")) == "3 lemons"
}

const shares_in_words: List<Text> = ["half", "a third", "Two-thirds", "about three quarters"]

test "a share of what was weighed or poured is the same with or without the" {
  amount = each("90 g", "1 lb", "300 ml", "2 cups", "3 heaped tbsp", "1 pint", "6 fl oz")
  share = each(shares_in_words + ["the other half"])
  for name in ["golden syrup", "Syrup, warmed", "melted syrup", "syrup mixture"] {
    sheet = doubled("[{amount} golden syrup] [{share} {name}]")
    plain = doubled("[{amount} golden syrup] [{share} of the {name}]")
    expect to_buy(sheet) == to_buy(plain)
    expect sheet.items == plain.items and said(sheet) == said(plain)
    expect step_text(sheet) == step_text(plain).replace(" of the", "")
  }
}

test "a share of anything else is that much of one more" {
  before = each(
    "",
    "[1 lemon]",
    "[2 slices lemon]",
    "[30 ml lemon juice]",
    "[1 lemon] [50 g preserved lemon]",
    "[50 g lemon] [1 lemon]",
  )
  share = each(shares_in_words)
  sheet = doubled("{before} [{share} lemon] [9 g lemon]")
  expect sheet == doubled("{before} [{share} of a lemon] [9 g lemon]") and said(sheet).is_empty()
}

test "a share of a measure, or an extra one, still adds to what was weighed" {
  expect to_buy(doubled("[1 cup milk] [half cup milk]")) == "3 cups milk"
  expect to_buy(doubled("[90 g onion] [an extra half onion]")) == "180 g + 1 onion"
}
