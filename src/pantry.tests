import ./helpers { doubled, exact_portions, followed, problems_in, said, step_text }

test "ingredients are gathered once each, in the order of their first use" {
  pantry = followed("[2 eggs], [salt], [100 g flour], [an Egg] and [salt]")
  expect pantry.ingredients == [
    Ingredient { mark: 0, batches: [0, 2] },
    Ingredient { mark: 1, extras: [1, 4] },
    Ingredient { mark: 2, batches: [1] },
  ]
  expect pantry.flags.is_empty()
}

test "shares, weights and what remains use up the total" {
  method = "[200 g caster sugar] [half the sugar] [40 g of the sugar] [a third of the remaining sugar] [the rest of the sugar]"
  expect exact_portions(method)
    == [Fraction.of(100), Fraction.of(40), Fraction.of(20), Fraction.of(40)]
  expect problems_in(method).is_empty()
}

test "a mark can give the total and take the first portion" {
  expect exact_portions("[a third of 90 g flour] [the remaining flour]")
    == [Fraction.of(30), Fraction.of(60)]
}

test "a portion comes from the latest amount of its ingredient" {
  expect exact_portions("[100 g butter] [50 g butter] [half the butter]", batch: 1)
    == [Fraction.of(25)]
}

test "what remains is of the amount that was divided, even if another came since" {
  method = "[300 g flour] [half the flour] dust with [2 tbsp flour] [the remaining flour]"
  expect exact_portions(method) == [Fraction.of(150), Fraction.of(150)]
}

test "spoons can be taken from millilitres, but not from grams" {
  expect exact_portions("[300 ml milk] [2 tbsp of the milk]") == [Fraction.of(30)]
  expect problems_in("[300 g flour] [2 tbsp of the flour]") == [:wrong_unit(0)]
}

test "taking more than remains is flagged, and takes nothing" {
  method = "[100 g sugar] [half the sugar] [50.01 g of the sugar] [the remaining sugar]"
  problem = Problem.too_much(0, Fraction.of(5001, 10000), Fraction.of(1, 2))
  expect followed(method).flags == [Flag { mark: 2, problem }]
  expect exact_portions(method) == [Fraction.of(50), Fraction.of(50)]
  expect problems_in("[1 cup milk] [all the milk] [the remaining milk]") == [:nothing_left]
}

test "what's left of a divided amount is flagged" {
  expect problems_in("[100 g sugar] [half the sugar] until [the sugar] dissolves")
    == [:left_over(0)]
}

test "a later mark has to mean one ingredient that has an amount" {
  expect problems_in("[100 g butter] [the melted butter]").is_empty()
  expect problems_in("[2 garlic cloves] [the garlic]").is_empty()
  expect problems_in("[100 g butter] [the peanut butter]") == [:unknown]
  expect problems_in("[half the sugar] [200 g sugar]") == [:unknown]
  expect problems_in("[salt] [half the salt]") == [:no_amount]
  expect problems_in("[1 cup brown sugar] [1 cup icing sugar] [the sugar]") == [:ambiguous(0, 1)]
}

type Twelfths = u8 where 1 <= it <= 13

test "exactly the portions that overdraw are flagged" (takes: List<Twelfths>) {
  var method = "[120 g flour]", left = 12, overdrawn = List<Int>()
  for at, twelfths in takes {
    by_share = at % 2 == 0 and twelfths < 12
    method.add(
      if by_share { "[{twelfths}/12 of the flour]" } else { "[{twelfths}0 g of the flour]" }
    )
    if twelfths <= left { left -= twelfths } else { overdrawn.push(at + 1) }
  }

  flags = followed(method).flags
  expect flags
      .filter(flag => flag.problem is :too_much(..) | :nothing_left)
      .map(flag => Int(flag.mark))
    == overdrawn
  expect flags.any(flag => flag.problem is :left_over(_)) == (0 < left < 12)
  expect followed(method).batches[0].division.share_left() == Fraction.of(u64(left), 12)
}

test "what's made along the way isn't bought" {
  pantry = followed("Boil [200 g spaghetti], reserving [100 ml of the pasta water].")
  expect pantry.ingredients.map(ingredient => ingredient.is_bought) == [true, false]
}

test "the remaining half is flagged if less than half remains" {
  expect problems_in("[90 g sugar] [two thirds of the sugar] [the remaining half of the sugar]")
    == [:left_over(0), :too_much(0, Fraction.of(1, 2), Fraction.of(1, 3))]
}

// Some of these words end or begin with others, which mustn't make them match.
const name_words: List<Text> = ["nut", "walnut", "nutmeg", "oil"]

type Name = List<u8> where 1 <= it.size <= 4
type Names = List<Name> where 1 <= it.size <= 4

fn words_of(name: Name) -> List<Text> { name.map(at => copy name_words[at % name_words.size]) }

test "a portion comes from the exact name, or the only one that has its words, or from none" (
  drawn: Names,
) {
  var earlier = List<List<Text>>()
  for name in drawn { earlier.push_unique(words_of(name)) }
  method = earlier.map(name => "[100 g {name.join(" ")}]").join(" ")
  for start in 0..earlier[0].size {
    for end in start + 1..=earlier[0].size {
      run = earlier[0][start..end]
      fits =
        earlier.filter(name => any at in 0..name.size { name[at..].first_items(run.size) == run })
      meant = earlier.find_where(name => name == run) else if fits.size == 1 { 0 } else { none }

      pantry = followed("{method} [all the {run.join(" ")}]")
      expect pantry.batches.find_where(batch => not batch.takers.is_empty()) == meant
      expect if meant is none {
        pantry.flags is [Flag { problem: :ambiguous(..), .. }]
      } else {
        pantry.flags.is_empty()
      }
    }
  }
}

test "a word that says which kind isn't dropped to find another kind" {
  expect problems_in("[100 g salted butter] [all the unsalted butter]") == [:unknown]
  expect problems_in("[100 ml olive oil] [all the rapeseed oil]") == [:unknown]
}

test "a later mark may add what was done, but not the opposite of the name, nor a kind of seed" {
  done = each("salted", "smoked", "cooked", "peeled", "sweetened")
  before = each("", "chopped ")
  expect problems_in("[90 g nuts] [all the {before}{each("", "un")}{done} nuts]").is_empty()

  (earlier, later) =
    each((done, "un{done}"), ("un{done}", done), (done, "linseed"), (done, "seaweed"))
  expect problems_in("[90 g {earlier} nuts] [all the {before}{later} nuts]") == [:unknown]
}

test "the warm milk is the milk, but the cool milk isn't" {
  sheet = doubled(
    "Heat [200 ml milk].\nAdd [half the warm milk].\nAdd [half the cool milk].\n"
      + "Add [the remaining milk]."
  )
  expect step_text(sheet, 1) == "Add half the warm milk (200 ml)."
  expect step_text(sheet, 2) == "Add half the cool milk."
  expect step_text(sheet, 3) == "Add the remaining milk (200 ml)."
  expect said(sheet, with_steps: true)
    == ["Step 3: “half the cool milk” comes before any amount of cool milk."]
}
