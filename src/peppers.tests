import ./helpers { doubled, listed, said, step_text, to_buy }

test "peppers and pepper are two items" {
  sheet = doubled(
    "Slice [2 peppers]. Add [1 tsp pepper]. Fry [half the peppers], then [the remaining peppers]."
  )
  expect listed(sheet) == ["4 peppers, divided", "2 tsp pepper"] and said(sheet).is_empty()
  expect step_text(sheet).ends_with("Fry half the peppers (2), then the remaining peppers (2).")

  start = "Slice [1 pepper]. Season with [pepper]."
  expect listed(doubled(start)) == ["2 peppers", "pepper"] and said(doubled(start)).is_empty()
  expect said(doubled("{start} Add [the pepper]."))
    == ["“the pepper” could be the peppers or the pepper."]
}

const vegetables: List<Text> = [
  "2 peppers", "a Pepper, sliced", "half a pepper", "300 g peppers", "1 red pepper",
  "1 pepper in oil",
]

const spices: List<Text> = [
  "1 tsp pepper",
  "2 pinches of Pepper",
  "4 g black pepper",
  "1 tsp red pepper",
]

test "the spice changes nothing about the vegetable, and the pepper could be either" {
  (vegetable, spice) = ("[{each(vegetables)}]", "[{each(spices)}]")
  both = each("{vegetable} {spice}", "{spice} {vegetable}")
  done = each("", "fried ")
  sheet = doubled("{both} [half the {done}peppers]")
  alone = doubled("{vegetable} [half the {done}peppers]")
  expect sheet.items.size == 2
    and sheet.items.has(alone.items[0])
    and sheet.items.has(doubled(spice).items[0])
  expect said(sheet) == said(alone) and alone.items[0].parts.size == 2

  unclear = doubled("{both} [half the {done}pepper]")
  expect unclear.items == doubled(both).items
  expect said(unclear) is [message] and message.contains("could be the")
}

test "the pepper is whichever there is, but the peppers are never the spice" {
  only = each(vegetables + spices)
  expect doubled("[{only}] [half the pepper]").items[0].parts.size == 2
  expect said(doubled("[{only}] [the peppers]")).is_empty() == vegetables.has(only)
}

test "a pepper's exact name still wins over a longer one, and its amounts are added up" {
  sheet = doubled("[2 red peppers] [1 red pepper] [1 tsp red pepper flakes] [all the red pepper]")
  expect to_buy(sheet) == "6 red peppers; 2 tsp red pepper flakes"
  expect step_text(sheet).ends_with("all the red pepper (2)") and said(sheet).is_empty()
}
