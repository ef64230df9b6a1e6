import ./fraction { Fraction }
import ./helpers { UpToTwelve, amount_in, doubled, for_servings, listed }
import ./recipe { Servings }

fn items(text: Str, servings: Servings = 4) -> List<Item> { for_servings(text, servings).items }

fn lines(text: Str, servings: Servings = 4) -> Text {
  items(text, servings).map(found => found.text()).join("; ")
}

test "amounts are added up, in the order of first use" {
  text = "[an egg], [100 g of butter, cold], [salt]\n[0.5 kg Butter] and [2 eggs]"
  expect lines(text) == "3 eggs; 600 g butter; salt"
  expect lines(text, 8) == "6 eggs; 1.2 kg butter; salt"
  expect lines(text, 1) == "¾ egg; 150 g butter; salt"
}

test "amounts that can't be added are both listed" {
  expect lines("[100 g butter] [1 tbsp butter] [2 tsp butter]") == "100 g + 5 tsp butter"
  expect lines("Grease with [butter]. Melt [50 g butter].") == "50 g + extra butter"
}

test "at the original servings an amount is listed as it was typed" {
  expect lines("[0.33 cups milk] [6 tsp sugar] [1/2 lb ham]")
    == "0.33 cups milk; 6 tsp sugar; 1/2 lb ham"
}

test "a divided ingredient shows where each part goes" {
  [sugar] = items("[200 g sugar]\nReserve [50 g of the sugar].\n[half the sugar]\n[10 g sugar]")
    else panic("one item")
  expect sugar.text() == "210 g sugar"
  expect sugar.parts.map(part => "{part.amount} {part.place()}")
    == ["50 g aside in step 2", "100 g in step 3", "50 g left over", "10 g in step 4"]
}

type Written = u16 where it > 0

test "the parts on the list add up to its total, as a cook would read them" (
  amount: Written,
  shares: List<UpToTwelve>,
  servings: UpToTwelve,
) {
  unit = each("g", "cups", "tsp", "lb", "")
  var text = "[{amount}/8 {unit} plums] [a third of the plums]"
  for at, share in shares.first_items(6) {
    text.add("[1/{share + 1} of the {if at % 2 == 0 { "remaining" } else { "" }} plums]")
  }

  [plums] = items(text, servings) else panic("one item")
  var sum = Fraction.of(0)
  for part in plums.parts { sum = sum.plus(amount_in(part.amount)) }
  expect sum == amount_in(plums.amount)
}

test "bare names add one extra to a measured item, wherever they come" {
  (before, after) = (each(0..3), each(0..3))
  sheet = doubled("{"[salt] ".repeat(before)}[1 tsp salt]{" [salt]".repeat(after)} [the salt]")
  expect listed(sheet) == [if before + after == 0 { "2 tsp salt" } else { "2 tsp + extra salt" }]
}
