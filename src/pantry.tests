import ./helpers { exact_portions, followed, problems_in }

test "ingredients are gathered once each, in the order of their first use" {
  pantry = followed("[2 eggs], [salt], [100 g flour], [an Egg] and [salt]")
  expect pantry.ingredients == [
    Ingredient { mark: 0, batches: [0, 2] },
    Ingredient { mark: 1, extras: [1, 4] },
    Ingredient { mark: 2, batches: [1] },
  ]
  expect pantry.flags.is_empty()
}

test "shares, weights and what remains use up the total" {
  method = "[200 g caster sugar] [half the sugar] [40 g of the sugar] [a third of the remaining sugar] [the rest of the sugar]"
  expect exact_portions(method)
    == [Fraction.of(100), Fraction.of(40), Fraction.of(20), Fraction.of(40)]
  expect problems_in(method).is_empty()
}

test "a mark can give the total and take the first portion" {
  expect exact_portions("[a third of 90 g flour] [the remaining flour]")
    == [Fraction.of(30), Fraction.of(60)]
}

test "a portion comes from the latest amount of its ingredient" {
  expect exact_portions("[100 g butter] [50 g butter] [half the butter]", batch: 1)
    == [Fraction.of(25)]
}

test "what remains is of the amount that was divided, even if another came since" {
  method = "[300 g flour] [half the flour] dust with [2 tbsp flour] [the remaining flour]"
  expect exact_portions(method) == [Fraction.of(150), Fraction.of(150)]
}

test "spoons can be taken from millilitres, but not from grams" {
  expect exact_portions("[300 ml milk] [2 tbsp of the milk]") == [Fraction.of(30)]
  expect problems_in("[300 g flour] [2 tbsp of the flour]") == [:wrong_unit(0)]
}

test "taking more than remains is flagged, and takes nothing" {
  method = "[100 g sugar] [half the sugar] [50.01 g of the sugar] [the remaining sugar]"
  problem = Problem.too_much(0, Fraction.of(5001, 10000), Fraction.of(1, 2))
  expect followed(method).flags == [Flag { mark: 2, problem }]
  expect exact_portions(method) == [Fraction.of(50), Fraction.of(50)]
  expect problems_in("[1 cup milk] [all the milk] [the remaining milk]") == [:nothing_left]
}

test "what's left of a divided amount is flagged" {
  expect problems_in("[100 g sugar] [half the sugar] until [the sugar] dissolves")
    == [:left_over(0)]
}

type Twelfths = u8 where 1 <= it <= 13

test "exactly the portions that overdraw are flagged" (takes: List<Twelfths>) {
  var method = "[120 g flour]", left = 12, overdrawn = List<Int>()
  for at, twelfths in takes {
    by_share = at % 2 == 0 and twelfths < 12
    method.add(
      if by_share { "[{twelfths}/12 of the flour]" } else { "[{twelfths}0 g of the flour]" }
    )
    if twelfths <= left { left -= twelfths } else { overdrawn.push(at + 1) }
  }

  flags = followed(method).flags
  expect flags
      .filter(flag => flag.problem is :too_much(..) | :nothing_left)
      .map(flag => Int(flag.mark))
    == overdrawn
  expect flags.any(flag => flag.problem is :left_over(_)) == (0 < left < 12)
  expect followed(method).batches[0].division.share_left() == Fraction.of(u64(left), 12)
}

test "what's made along the way isn't bought" {
  pantry = followed("Boil [200 g spaghetti], reserving [100 ml of the pasta water].")
  expect pantry.ingredients.map(ingredient => ingredient.is_bought) == [true, false]
}

test "the remaining half is flagged if less than half remains" {
  expect problems_in("[90 g sugar] [two thirds of the sugar] [the remaining half of the sugar]")
    == [:left_over(0), :too_much(0, Fraction.of(1, 2), Fraction.of(1, 3))]
}
