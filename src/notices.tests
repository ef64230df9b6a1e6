import ./helpers { for_servings, said }
import ./recipe { Servings }

fn notices_for(text: Str, servings: Servings = 4) -> List<Text> {
  said(for_servings(text, servings), with_steps: true)
}

test "an overdrawn portion says by how much, for the servings that are shown" {
  text = "[100 g sugar]\n[half the sugar]\n[80 g of the sugar]"
  expect notices_for(text) == [
    "Step 2: 50 g of the sugar is left over, and never used.",
    "Step 3: “80 g of the sugar” takes 30 g more than remains.",
  ]
  expect notices_for(text, 8)[1] == "Step 3: “160 g of the sugar” takes 60 g more than remains."
}

test "each other problem has its words" {
  (text, expected) = each(
    ("[salt", "a square bracket has no partner."),
    ("[]", "“” doesn't name an ingredient."),
    ("[180 °C]", "“180 °C” is a time or a temperature, so it isn't scaled. It needs no brackets."),
    ("[3-2 eggs]", "“3-2 eggs” isn't listed or scaled. Begin it with one plain amount."),
    ("[half the milk]", "“half the milk” comes before any amount of milk."),
    ("[red wine] [white wine] [the wine]", "“the wine” could be the red wine or the white wine."),
    (
      "[90 g oats] [1 cup of the oats]",
      "“1 cup of the oats” can't be taken from 90 g. Use the same kind of unit.",
    ),
    (
      "[2 eggs] [all the eggs] [1 of the eggs]",
      "“1 of the eggs” takes more than remains. It's all been used.",
    ),
  )
  expect notices_for(text) == ["Step 1: {expected}"]
}

test "the advice for something that's set aside clears its notice" {
  (text, name) = each(
    ("Melt [50 g butter] and set aside.", "butter"),
    ("Mix [2 eggs] and [salt], and set aside.", "eggs mixture"),
    ("Reserve [half of 1 cup cream], and whip [the remaining cream].", "cream"),
  )
  expect notices_for(text)
    == ["Step 1: set aside and never used again: the {name}. Use it as [the reserved {name}]."]
  expect notices_for("{text} Add [the reserved {name}].").is_empty()
}

test "so does the advice for part of a mixture, whether or not all of it was set aside" {
  start = "Mix [200 g flour] with [1 egg]{each("", " and set aside")}."
  text = "{start} Reserve [a third of the flour mixture]. Add [the remaining flour mixture]."
  expect notices_for(text) is [notice]
    and notice.ends_with("Use it as [the reserved flour mixture].")

  part = each("", "all ", "the rest of ")
  expect notices_for("{text} Add [{part}the reserved flour mixture].").is_empty()
}

test "and the advice for one pepper, though there's the spice too" {
  text = "Slice [1 pepper] and set aside. Season with [pepper]."
  expect notices_for(text) is [notice] and notice.ends_with("Use it as [the reserved peppers].")
  expect notices_for("{text} Add [the reserved peppers].").is_empty()
}

test "a reminder speaks of a mixture only if different ingredients were set aside together" {
  text = "Toast [50 g nuts] and [30 g nuts], and set aside.\n"
    + "Toast [20 g oats] and [10 g seeds], and set aside."
  expect notices_for(text) == [
    "Step 1: set aside and never used again: the nuts. Use it as [the reserved nuts].",
    "Step 2: set aside and never used again: the oats mixture. Use it as [the reserved oats mixture].",
  ]
}
