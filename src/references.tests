import ./helpers { doubled, said, step_text, to_buy }

test "the other eggs come from the eggs that I have" {
  sheet = doubled("Take [3 eggs]. Beat [1 of the eggs]. Boil [the other two eggs].")
  expect to_buy(sheet) == "6 eggs"
  expect step_text(sheet).ends_with("Boil the other 4 eggs.") and said(sheet).is_empty()

  overdrawn = doubled("Take [3 eggs]. Beat [1 of the eggs]. Boil [the other three eggs].")
  expect to_buy(overdrawn) == "6 eggs"
  expect said(overdrawn).has("“the other 6 eggs” takes 2 more than remains.")
}

test "the remaining two thirds are two thirds of the total" {
  sheet = doubled(
    "Weigh [300 g sugar]. Add [a third of the sugar], then [the remaining two thirds of the sugar]."
  )
  expect to_buy(sheet) == "600 g sugar"
  expect step_text(sheet)
    .ends_with("a third of the sugar (200 g), then the remaining two thirds of the sugar (400 g).")
  expect said(sheet).is_empty()
}

test "half the remaining sugar is half of what's left" {
  sheet = doubled("[300 g sugar] [a third of the sugar] [half the remaining sugar]")
  expect step_text(sheet).ends_with("half the remaining sugar (200 g)")
}

// Each method buys 12 eggs and leaves 3 of them, which are a quarter.
const three_eggs_left: List<Text> = [
  "Take [12 eggs]. Beat [9 of the eggs].",
  "Take [12 eggs]. Beat [three quarters of the eggs]. Glaze with [2 eggs].",
  "Take [12 eggs]. Set aside [a quarter of the eggs]. Beat [the remaining eggs].",
]

test "what remains is taken exactly, and nothing more is bought, however it's worded" {
  start = each(three_eggs_left)
  which = each("the remaining", "the other", "The Other", "the last", "remaining")
  (written, shown) = each(
    ("eggs", "eggs (6)"),
    ("3 eggs", "6 eggs"),
    ("three of the eggs", "6 of the eggs"),
    ("quarter of the eggs", "quarter of the eggs (6)"),
    ("1/4 of the eggs", "1/4 of the eggs (6)"),
    ("two eighths of the eggs", "two eighths of the eggs (6)"),
  )
  sheet = doubled("{start} Boil [{which} {written}]")
  expect to_buy(sheet) == to_buy(doubled(start))
  expect step_text(sheet).ends_with("Boil {which} {shown}") and said(sheet).is_empty()
}

test "no way to speak of an earlier amount adds to the list" {
  start = "Take [400 g sugar]. Reserve [half the sugar]."
  which =
    each("the", "the other", "the last", "that", "remaining", "remainder of the", "last of the")
  for amount in ["", "50 g of ", "50 g from ", "half ", "half of ", "all ", "half a cup of "] {
    for part in [
      "", "100 g ", "half of the ", "two thirds of the ", "half of 200 g ", "half cup of ",
    ] {
      expect to_buy(doubled("{start} Add [{amount}{which} {part}sugar]")) == "800 g sugar"
    }
  }
}
