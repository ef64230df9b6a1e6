// Generated methods that divide some eggs, against the plain rule: each count is the nearest whole
// number, or is what a count of trout would be if it's less than one.
import ./card
import ./egg_names { counts_eggs }
import ./fraction { Fraction }
import ./helpers { UpToEleven }
import ./numbers
import ./recipe
import ./sheet { Sheet }

// A share is in twelfths of what's left, and a count is in halves.
type Part = share(UpToEleven) | measured(UpToEleven)

// The low end of the total and of each part, and then the high ends.
type Ends = (List<Fraction>, List<Fraction>)

fn number_in(text: Str) -> Fraction { (numbers.read(text) else panic("it's a number")).0 }

fn ends_in(text: Str) -> (Fraction, Fraction) {
  if text == "the rest" { return (Fraction.of(0), Fraction.of(0)) }

  (low, high) = text.trim_prefix("up to ").cut('-')
  most = number_in(high else low)
  expect not number_in(low).is_zero() and not most.is_zero()
  (if text.starts_with("up to ") { Fraction.of(0) } else { number_in(low) }, most)
}

fn shown(method: Str, food: Str, written: UpToEleven, servings: UpToEleven) -> Ends {
  sheet = Sheet.new(recipe.read("Serves {written}\n{method.replace("_", food)}"), servings)
  item = sheet.items[0]
  parts = if item.parts.is_empty() {
    [item.amount]
  } else {
    item.parts.map(part => copy part.amount)
  }

  ends = ([item.amount] + parts).map(text => ends_in(text))
  (ends.map(pair => copy pair.0), ends.map(pair => copy pair.1))
}

// Returns the method, with "_" for the food, and its exact amounts. It has no part that's too much.
fn divide(low: Fraction, high: Fraction, parts: [Part]) -> (Text, Ends) {
  (least, most) = (numbers.write(low), numbers.write(high))
  var method = "[{if low == high { least } else { "{least} to {most}" }} _]"
  var exact: Ends = ([low], [high]), left = (low, high)
  for part in parts {
    (words, taken) = match part {
      :share(twelfths) => {
        share = Fraction.of(twelfths, 12)
        ("{twelfths}/12 of the remaining", (left.0.times(share), left.1.times(share)))
      }
      :measured(halves) =>
        ("the remaining {halves}/2", (Fraction.of(halves, 2), Fraction.of(halves, 2)))
    }

    if left.1.is_zero() or left.0.is_below(taken.0) { continue }
    method.add(" [{words} _]")
    left = (left.0.distance(taken.0), left.1.distance(taken.1))
    exact.0.push(taken.0)
    exact.1.push(taken.1)
  }

  if not left.1.is_zero() {
    exact.0.push(left.0)
    exact.1.push(left.1)
  }

  (method, exact)
}

fn by_plain_rule(exact: [Fraction], as_trout: [Fraction], factor: Fraction) -> List<Fraction> {
  List.filled_by(exact.size, at => {
    count = exact[at].times(factor)
    if count.is_below(Fraction.of(1)) {
      copy as_trout[at]
    } else {
      Fraction.whole(count.plus(Fraction.of(1, 2)).split().0)
    }
  })
}

fn adds_up(counts: [Fraction]) -> Bool {
  var sum = Fraction.of(0)
  for part in counts[1..] { sum = sum.plus(part) }
  sum == counts[0]
}

// True if each count is whole or less than one, the parts add up, none runs backwards, and those
// that have one size keep one.
fn keeps_rules(ends: Ends, exact: Ends) -> Bool {
  are_whole = (ends.0 + ends.1).all(count => count.is_whole() or count.is_below(Fraction.of(1)))
  are_whole and adds_up(ends.0) and adds_up(ends.1) and every at, low in ends.0 {
    not ends.1[at].is_below(low) and (exact.0[at] != exact.1[at] or low == ends.1[at])
  }
}

fn expect_agrees(halves: u64, more: u64, parts: [Part], written: UpToEleven, servings: UpToEleven) {
  (method, exact) = divide(Fraction.of(halves, 2), Fraction.of(halves + more, 2), parts)
  (eggs, trout) =
    (shown(method, "eggs", written, servings), shown(method, "trout", written, servings))
  if written == servings {
    expect eggs == exact
    return
  }

  factor = Fraction.of(servings, written)
  plain = (by_plain_rule(exact.0, trout.0, factor), by_plain_rule(exact.1, trout.1, factor))
  if keeps_rules(plain, exact) { expect eggs == plain }

  // Whatever has to give way, these hold.
  expect keeps_rules(eggs, exact)
  expect every at, low in eggs.0 {
    if exact.0[at].is_zero() { low.is_zero() or eggs.0 == eggs.1 } else { not low.is_zero() }
  }

  expect eggs.1[0] == plain.1[0]
  if eggs.0[0] != plain.0[0] {
    expect more > 0 and plain.0[0].is_below(eggs.0[0])
    expect eggs.0[0].is_below(Fraction.of(u64(eggs.0.size)))
  }
}

type Parts = List<Part> where it.size <= 6

test "eggs follow the plain rule wherever it adds up" (
  halves: UpToEleven,
  more: UpToEleven,
  parts: Parts,
  written: UpToEleven,
  servings: UpToEleven,
) {
  expect_agrees(u64(halves) * each(1, 4), each(0, u64(more)), parts, written, servings)
}

test "they do so for each short method" {
  parts: List<Part> = [:share(1), :share(6), :measured(2), :measured(4)]
  (halves, more) = (each(4, 6, 8, 14), each(0, 2, 8))
  servings: UpToEleven = each(1, 2, 3, 5, 7)
  for first in parts {
    expect_agrees(u64(halves), u64(more), [first], 4, servings)
    for second in parts {
      expect_agrees(u64(halves), u64(more), [first, second], 4, servings)
    }
  }
}

test "and where the usual rounding of a range takes a part from under one to over it" {
  parts: List<Part> = [:measured(3), :share(1), :measured(5), :share(9), :measured(3), :share(6)]
  expect_agrees(36, 11, parts, 3, 2)
}

const starts: List<Text> = [
  "3 eggs", "2-3 eggs", "4-9 eggs", "8-9 eggs", "5 eggs (250 g)", "8-9 cloves egg",
]

const amounts: List<Text> = [
  "1 of the", "2 of the", "half the", "a quarter of the", "the remaining",
]

// The Bools say whether a portion is set aside, and whether it's taken from one that was.
type Uses = List<(u8, Bool, Bool)> where it.size <= 8

test "no amount is shown as 0, however reserves are divided" (
  uses: Uses,
  written: UpToEleven,
  servings: UpToEleven,
) {
  var method = "Serves {written}\nTake [{each(starts)}]."
  for (choice, is_set_aside, is_reserved) in uses {
    words = "{amounts[choice % amounts.size]}{if is_reserved { " reserved" } else { "" }} eggs"
    method.add("\n{if is_set_aside { "Reserve" } else { "Add" }} [{words}].")
  }

  sheet = Sheet.new(recipe.read(method), servings)
  text = card.write(sheet) + sheet.items[0].parts.map(part => " {part.amount} ").join("")
  expect not text.replace("“", " ").split_in(ascii_set(" \n()-")).has("0")
}

test "an egg, a yolk or an egg white is counted, whatever words describe it" {
  expect counts_eggs(
    each(
      "egg",
      "Large Eggs",
      "hard-boiled eggs",
      "large, free-range hen’s eggs",
      "(60 g) eggs",
      "quail eggs in their shells",
      "eggs room temperature",
      "egg large",
      "egg blitzed",
      "yolks",
      "large egg yolk",
      "yolks of egg",
      "egg whites",
      "duck egg white",
      "egg-whites",
      "whites of large eggs",
    )
  )
}

test "nothing else is" {
  expect not counts_eggs(
    each(
      "eggplant",
      "egg plants",
      "egg noodle nests",
      "egg noodles",
      "egg white omelette",
      "eggs benedict muffins",
      "nutmeggs",
      "boxes of eggs",
      "400 g cans quail eggs",
      "large dozen eggs",
      "rolls with egg",
      "whites",
      "leek whites",
      "whites of leeks with egg",
    )
  )
}

test "no words after a preposition change what's counted" (words: Text) {
  expect counts_eggs("eggs in {words}") and not counts_eggs("box of {words} eggs")
}
