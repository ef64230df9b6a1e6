// What a mark calls a mixture, as in "half the flour mixture". blends.tests has what's set aside
// together.
import ./helpers { UpToEleven, doubled, listed, said, step_text }

const flour_and_cocoa = "Mix [200 g flour] with [100 g cocoa]"

test "half the flour mixture isn't half the flour's weight" {
  start = flour_and_cocoa + each(" and set aside.", ".")
  sheet = doubled("{start} Add [half the flour mixture], then [the remaining flour mixture].")
  expect step_text(sheet).ends_with("Add half the flour mixture, then the remaining flour mixture.")
  expect listed(sheet) == ["400 g flour", "200 g cocoa"] and said(sheet).is_empty()
}

test "a notice gives the share of a mixture that's left over, or is too much" {
  start = flour_and_cocoa + each(" and set aside.", ".")
  expect said(doubled("{start} Add [a third of the flour mixture]."))
    == ["two thirds of the flour mixture is left over, and never used."]

  sheet = doubled("{start} Add [half the flour mixture], then [two thirds of the flour mixture].")
  expect said(sheet) == [
    "half of the flour mixture is left over, and never used.",
    "“two thirds of the flour mixture” takes a sixth of the flour mixture more than remains.",
  ]
}

test "a measured part of a mixture is scaled, takes nothing and is asked for a share" {
  start = flour_and_cocoa + each(" and set aside.", ".")
  (written, shown) = each(("250 g", "500 g"), ("50 g", "100 g"), ("1 cup", "2 cups"))
  sheet =
    doubled("{start} Add [{written} of the flour mixture], then [the remaining flour mixture].")
  expect step_text(sheet)
    .ends_with("Add {shown} of the flour mixture, then the remaining flour mixture.")
  expect said(sheet)
    == ["“{shown} of the flour mixture” can't be taken from a mixture. Give a share, such as half."]
}

test "sugar that's divided by name keeps its weights, but its mixture has none" {
  sheet = doubled(
    "Weigh [100 g sugar]. Whisk [half the sugar] with [2 eggs] and set aside. Add [the remaining sugar]. Fold in [the sugar mixture]."
  )
  expect listed(sheet) == ["200 g sugar, divided", "4 eggs"] and said(sheet).is_empty()
  expect step_text(sheet).contains("half the sugar (100 g)")
  expect step_text(sheet).ends_with("the remaining sugar (100 g). Fold in the sugar mixture.")
}

test "something that's bought as a mixture is an ordinary ingredient" {
  name = each("stuffing mixture", "cooked stuffing mixture", "stuffing", "mixture")
  sheet = doubled("[200 g sage stuffing mixture] [half the {name}] [50 g of the {name}]")
  expect step_text(sheet).contains("half the {name} (200 g)")
  expect listed(sheet) == ["400 g sage stuffing mixture, divided"]
  expect said(sheet) == ["100 g of the sage stuffing mixture is left over, and never used."]
}

// Each makes a flour mixture, of all of the flour or of a part. Any other flour is used by name.
const mixtures: List<Text> = [
  "Mix [200 g flour] with [100 g cocoa]._",
  "Mix [2 cups flour] with [1 egg] and set aside._",
  "Sift [200 g flour] and set aside. Stir [1 egg] into [the flour]._",
  "Whisk [half of 200 g flour] with [1 egg]._ Add [the remaining flour].",
  "Whisk [half of 200 g flour] with [1 egg] and set aside. Add [the remaining flour]._",
  "Dust with [a fifth of 200 g flour]. Mix [the remaining flour] with [1 egg]._",
  "Mix [half of 200 g flour] with [1 egg]. Reserve [the remaining flour]._ Add [the reserved flour].",
]

const twelfths_in_words: List<Text> = [
  "1/12", "a sixth", "a quarter", "a third", "5/12", "half", "7/12", "two thirds", "three quarters",
  "five sixths", "11/12",
]

// Each is in twelfths.
type Shares = List<UpToEleven> where 1 <= it.size <= 5

test "a mixture is followed in shares of itself, and changes no amount that's shown" (
  shares: Shares,
  takes_rest: Bool,
) {
  method = each(mixtures)
  name = each("flour mixture", "cooled Flour Mixture")
  var written = List<Text>(), expected = List<Text>(), left = 12
  for twelfths in shares {
    words = "{twelfths_in_words[twelfths - 1]} of the {name}"
    written.push(words)
    if twelfths <= left {
      left -= twelfths
    } else if left == 0 {
      expected.push("“{words}” takes more than remains. It's all been used.")
    } else {
      excess = twelfths_in_words[twelfths - left - 1]
      expected.push("“{words}” takes {excess} of the {name} more than remains.")
    }
  }

  if takes_rest {
    written.push("the remaining {name}")
    if left == 0 {
      expected.push("“the remaining {name}” takes more than remains. It's all been used.")
    }
  } else if left > 0 {
    expected.push("{twelfths_in_words[left - 1]} of the {name} is left over, and never used.")
  }

  sheet = doubled(method.replace("_", " Pour [{written.join("] [")}]."))
  unmarked = doubled(method.replace("_", " Pour {written.join(" ")}."))
  expect step_text(sheet) == step_text(unmarked) and sheet.items == unmarked.items
  expect said(sheet).sorted() == expected.sorted()
}

test "a mixture holds the rest of an amount that's only had a part set aside" {
  start =
    "Reserve [a fifth of 200 g flour]. Mix the rest with [1 egg]. Add [half the flour mixture]"
  expect said(doubled("{start} and [the reserved flour]."))
    == ["half of the flour mixture is left over, and never used."]

  sheet = doubled("{start}, [half the flour mixture] and [the reserved flour].")
  expect step_text(sheet).ends_with("half the flour mixture and the reserved flour (80 g).")
  expect sheet.items[0].parts.map(part => "{part.amount} {part.place()}")
    == ["80 g aside in step 1", "the rest in step 1"]
  expect said(sheet).is_empty()
}

test "what's left of a mixture has no amount, even under its ingredient's name" {
  (first, rest) = each(("Add", "the remaining flour"), ("Reserve", "the reserved flour"))
  sheet = doubled("{flour_and_cocoa}. {first} [half the flour mixture]. Add [{rest}].")
  expect step_text(sheet).ends_with("Add {rest}.") and listed(sheet)[0] == "400 g flour"
}

test "the other half of a mixture is what's left once half was taken by name" {
  start = "{flour_and_cocoa}. Add [half the flour]."
  expect said(doubled("{start} Add [the other half of the flour mixture].")).is_empty()
  expect said(doubled("{start} Add [the last quarter of the flour mixture]."))
    == ["half of the flour mixture is left over, and never used."]
}
