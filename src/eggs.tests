// How counts of eggs are rounded, and which names are of eggs.
import ./card
import ./egg_names { counts_eggs }
import ./fraction { Fraction }
import ./helpers { UpToEleven, for_servings, parts_shown, said, shown_for }
import ./numbers
import ./recipe { Servings }
import ./sheet { Sheet }

test "an egg, a yolk or an egg white is counted, whatever words describe it" {
  expect counts_eggs(
    each(
      "egg",
      "Large Eggs",
      "hard-boiled eggs",
      "large, free-range hen’s eggs",
      "(60 g) eggs",
      "quail eggs in their shells",
      "eggs room temperature",
      "egg large",
      "egg blitzed",
      "yolks",
      "large egg yolk",
      "yolks of egg",
      "egg whites",
      "duck egg white",
      "egg-whites",
      "whites of large eggs",
    )
  )
}

test "nothing else is" {
  expect not counts_eggs(
    each(
      "eggplant",
      "egg plants",
      "egg noodle nests",
      "egg noodles",
      "egg white omelette",
      "eggs benedict muffins",
      "nutmeggs",
      "boxes of eggs",
      "400 g cans quail eggs",
      "large dozen eggs",
      "rolls with egg",
      "whites",
      "leek whites",
      "whites of leeks with egg",
    )
  )
}

test "no words after a preposition change what's counted" (words: Text) {
  expect counts_eggs("eggs in {words}") and not counts_eggs("box of {words} eggs")
}

test "a count of eggs is the nearest whole number, and a half goes up" {
  step = "Add [3 eggs] and [200 g flour]."
  expect shown_for(step, 3) == ("2 eggs; 150 g flour", "Add 2 eggs and 150 g flour.")
  (servings, eggs) = each((2, "2 eggs"), (5, "4 eggs"), (6, "5 eggs"), (4, "3 eggs"))
  (list, words) = shown_for(step, servings)
  expect list.starts_with("{eggs};") and words.starts_with("Add {eggs} and")
}

test "less than one egg isn't made whole, and the ending follows what's shown" {
  (servings, eggs) =
    each((5, "1 large egg"), (6, "2 large eggs"), (3, "¾ large egg"), (2, "½ large egg"))
  expect shown_for("Beat [1 large egg].", servings) == (eggs, "Beat {eggs}.")
  expect shown_for("[5 eggs]", 1) == ("1 egg", "1 egg")
}

test "yolks and whites are whole too" {
  step = "Whisk [3 egg yolks] and [2 egg whites]. Add [6 hard-boiled eggs, peeled]."
  expect shown_for(step, 3).0 == "2 egg yolks; 2 egg whites; 5 hard-boiled eggs"
  expect shown_for("Whisk [3 yolks].", 3).0 == "2 yolks"
}

test "a twin's count of eggs is whole, and its other measure is scaled by itself" {
  expect shown_for("Add [3 large eggs (150 g)].", 5).0 == "4 large eggs (188 g)"
  expect shown_for("Add [100 g eggs (about 2)].", 5).0 == "125 g eggs (about 3)"
  expect shown_for("[half of 3 eggs (150 g)] [the remaining eggs]", 5).1
    == "half of 4 eggs (188 g) (2 / 94 g) the remaining eggs (2 / 94 g)"
  expect shown_for("[3 eggs (150 g)] [50 g of the eggs] [the remaining eggs]", 5)
    == ("4 eggs (188 g), divided", "4 eggs (188 g) 63 g of the eggs the remaining eggs (125 g)")
}

test "the list adds up separate amounts of eggs as they're shown" {
  step = "Add [2 eggs]. Brush with [1 egg, beaten]."
  expect shown_for(step, 5) == ("4 eggs, divided", "Add 3 eggs. Brush with 1 egg, beaten.")
  expect shown_for(step, 6).0 == "5 eggs, divided"
  expect shown_for(step, 3) == ("2¾ eggs, divided", "Add 2 eggs. Brush with ¾ egg, beaten.")
}

test "portions of eggs are whole" {
  expect shown_for("Take [4 eggs]. Beat [1 of the eggs]. Add [the remaining eggs].", 7)
    == ("7 eggs, divided", "Take 7 eggs. Beat 2 of the eggs. Add the remaining eggs (5).")
  sheet = for_servings("[4 egg whites] [1 of the whites]", 7)
  expect parts_shown(sheet) == ["2", "5"]
  expect said(sheet) == ["5 of the egg whites is left over, and never used."]
}

// Returns the total of so many eggs, and then its parts.
fn egg_parts(written: Str, portions: [Str], servings: Servings) -> Text {
  marks = portions.map(portion => "[{portion} of the eggs]").join(" ")
  sheet = for_servings("[{written} eggs] {marks}", servings)
  "{sheet.items[0].amount}: {parts_shown(sheet).join(", ")}"
}

test "portions of eggs give way if they wouldn't add up" {
  expect egg_parts("6", ["half"], 2) == "3: 2, 1"
  expect egg_parts("3", ["1", "1"], 5) == "4: 2, 1, 1"
  expect egg_parts("7", ["2", "2"], 3) == "5: 2, 1, 2"
  expect egg_parts("7", ["2", "1"], 6) == "11: 3, 2, 6"
}

test "a portion of less than one egg moves only if it wouldn't add up" {
  expect egg_parts("4", ["1"], 1) == "1: ¼, ¾"
  expect egg_parts("5", ["1", "1"], 2) == "3: ½, ½, 2"
  expect egg_parts("4", ["1"], 3) == "3: 1, 2"
  expect egg_parts("2", ["half"], 3) == "2: 1, 1"
  expect egg_parts("1", ["a third", "a third"], 5) == "1: ⅓, ⅓, ⅓"
  expect egg_parts("5", ["1"], 1) == "1: ¼, ¾"
}

test "reserved eggs are divided as they're shown" {
  step = "Reserve [half of 6 eggs]. Add [the remaining eggs], [1 of the reserved eggs] and [the reserved eggs]."
  expect shown_for(step, 5).1
    == "Reserve half of 8 eggs (4). Add the remaining eggs (4), 1 of the reserved eggs and the reserved eggs (3)."
}

test "a notice counts whole eggs" {
  expect said(for_servings("[2 egg whites] [5 of the whites]", 3))
    == ["“4 of the whites” takes 2 more than remains."]
  expect said(for_servings("[3 of the yolks]", 3))
    == ["“2 of the yolks” comes before any amount of yolks."]
}

test "nothing but a scaled count of eggs is made whole" {
  step = "Add [1 eggplant], [3 egg noodle nests], [100 g beaten egg] and [3 onions]."
  expect shown_for(step, 3).0 == "¾ eggplant; 2¼ egg noodle nests; 75 g beaten egg; 2¼ onions"
  expect shown_for("Boil [1 dozen eggs].", 3).0 == "¾ dozen eggs"
  expect shown_for("[3 dozen eggs] [3 cups egg whites]", 3).0 == "2¼ dozen eggs; 2¼ cups egg whites"
  expect shown_for("Add [1 1/2 eggs].", 4).0 == "1 1/2 eggs"
  expect egg_parts("3", ["half"], 4) == "3: 1½, 1½"
}

test "each end of a range of eggs is whole, unless it's less than one" {
  (servings, eggs) = each((5, "3-4 eggs"), (3, "2 eggs"), (2, "1-2 eggs"), (1, "½-¾ egg"))
  expect shown_for("Add [2-3 eggs].", servings) == (eggs, "Add {eggs}.")
  expect shown_for("[3-5 eggs]", 1).0 == "¾-1 egg" and shown_for("[4-5 eggs]", 1).0 == "1 egg"
  expect egg_parts("2-4", ["half"], 2) == "1-2: ½-1, ½-1"
}

test "a measured portion of a range of eggs has one size" {
  expect egg_parts("5-6", ["2"], 5) == "6-8: 2, 4-6"
  expect egg_parts("4-6", ["2", "2"], 3) == "3-5: 2, 1, up to 2"
  expect egg_parts("3-5", ["3"], 1) == "¾-1: ¾, up to ¼"
}

test "the low end is raised only if the parts can't be whole otherwise" {
  expect egg_parts("2-4", ["1"], 2) == "2: 1, 1"
  expect egg_parts("2-12", ["1"], 2) == "2-6: 1, 1-5"
  expect egg_parts("3-8", ["3"], 1) == "1-2: 1, up to 1"
  expect egg_parts("4-8", ["1", "1"], 1) == "2: ½, ½, 1"
  expect egg_parts("3-7", ["1", "1", "1"], 1) == "2: ⅓, ⅓, ⅓, 1"
}

test "the parts of a reserved range add up to it, even if they can't be whole" {
  step = "Reserve [half of 4-8 eggs]. Add [the remaining eggs], [1 of the reserved eggs] and [the reserved eggs]."
  expect shown_for(step, 2).1
    .ends_with("(1-2), ½ of one of the reserved eggs and the reserved eggs (½-1½).")
  expect shown_for(step, 5).1
    .ends_with("(2-5), 2 of the reserved eggs and the reserved eggs (1-3).")
}

test "a rest of eggs that comes to nothing has no amount" {
  start = "Take [2-3 eggs]. Beat [2 of the eggs]."
  step = "{start} Add [the remaining eggs]."
  expect shown_for(step, 3)
    == ("2 eggs, divided", "Take 2 eggs. Beat 2 of the eggs. Add the remaining eggs.")
  expect parts_shown(for_servings(step, 3)) == ["2", "the rest"]
  expect parts_shown(for_servings(start, 3)) == ["2", "the rest"]
  expect said(for_servings(start, 3)) == ["the rest of the eggs is left over, and never used."]
}

// Generated methods that divide some eggs, against the plain rule: each count is the nearest whole
// number, or is what a count of trout would be if it's less than one.

// A share is in twelfths of what's left, and a count is in halves.
type Part = share(UpToEleven) | measured(UpToEleven)

// The low end of the total and of each part, and then the high ends.
type Ends = (List<Fraction>, List<Fraction>)

fn number_in(text: Str) -> Fraction { (numbers.read(text) else panic("it's a number")).0 }

fn ends_in(text: Str) -> (Fraction, Fraction) {
  if text == "the rest" { return (Fraction.of(0), Fraction.of(0)) }

  (low, high) = text.trim_prefix("up to ").cut('-')
  most = number_in(high else low)
  expect not number_in(low).is_zero() and not most.is_zero()
  (if text.starts_with("up to ") { Fraction.of(0) } else { number_in(low) }, most)
}

fn shown(method: Str, food: Str, written: UpToEleven, servings: UpToEleven) -> Ends {
  sheet = Sheet.new(recipe.read("Serves {written}\n{method.replace("_", food)}"), servings)
  item = sheet.items[0]
  parts = if item.parts.is_empty() {
    [item.amount]
  } else {
    item.parts.map(part => copy part.amount)
  }

  ends = ([item.amount] + parts).map(text => ends_in(text))
  (ends.map(pair => copy pair.0), ends.map(pair => copy pair.1))
}

// Returns the method, with "_" for the food, and its exact amounts. It has no part that's too much.
fn divide(low: Fraction, high: Fraction, parts: [Part]) -> (Text, Ends) {
  (least, most) = (numbers.write(low), numbers.write(high))
  var method = "[{if low == high { least } else { "{least} to {most}" }} _]"
  var exact: Ends = ([low], [high]), left = (low, high)
  for part in parts {
    (words, taken) = match part {
      :share(twelfths) => {
        share = Fraction.of(twelfths, 12)
        ("{twelfths}/12 of the remaining", (left.0.times(share), left.1.times(share)))
      }
      :measured(halves) =>
        ("the remaining {halves}/2", (Fraction.of(halves, 2), Fraction.of(halves, 2)))
    }

    if left.1.is_zero() or left.0.is_below(taken.0) { continue }
    method.add(" [{words} _]")
    left = (left.0.distance(taken.0), left.1.distance(taken.1))
    exact.0.push(taken.0)
    exact.1.push(taken.1)
  }

  if not left.1.is_zero() {
    exact.0.push(left.0)
    exact.1.push(left.1)
  }

  (method, exact)
}

fn by_plain_rule(exact: [Fraction], as_trout: [Fraction], factor: Fraction) -> List<Fraction> {
  List.filled_by(exact.size, at => {
    count = exact[at].times(factor)
    if count.is_below(Fraction.of(1)) {
      copy as_trout[at]
    } else {
      Fraction.whole(count.plus(Fraction.of(1, 2)).split().0)
    }
  })
}

fn adds_up(counts: [Fraction]) -> Bool {
  var sum = Fraction.of(0)
  for part in counts[1..] { sum = sum.plus(part) }
  sum == counts[0]
}

// True if each count is whole or less than one, the parts add up, none runs backwards, and those
// that have one size keep one.
fn keeps_rules(ends: Ends, exact: Ends) -> Bool {
  are_whole = (ends.0 + ends.1).all(count => count.is_whole() or count.is_below(Fraction.of(1)))
  are_whole and adds_up(ends.0) and adds_up(ends.1) and every at, low in ends.0 {
    not ends.1[at].is_below(low) and (exact.0[at] != exact.1[at] or low == ends.1[at])
  }
}

fn expect_agrees(halves: u64, more: u64, parts: [Part], written: UpToEleven, servings: UpToEleven) {
  (method, exact) = divide(Fraction.of(halves, 2), Fraction.of(halves + more, 2), parts)
  (eggs, trout) =
    (shown(method, "eggs", written, servings), shown(method, "trout", written, servings))
  if written == servings {
    expect eggs == exact
    return
  }

  factor = Fraction.of(servings, written)
  plain = (by_plain_rule(exact.0, trout.0, factor), by_plain_rule(exact.1, trout.1, factor))
  if keeps_rules(plain, exact) { expect eggs == plain }

  // Whatever has to give way, these hold.
  expect keeps_rules(eggs, exact)
  expect every at, low in eggs.0 {
    if exact.0[at].is_zero() { low.is_zero() or eggs.0 == eggs.1 } else { not low.is_zero() }
  }

  expect eggs.1[0] == plain.1[0]
  if eggs.0[0] != plain.0[0] {
    expect more > 0 and plain.0[0].is_below(eggs.0[0])
    expect eggs.0[0].is_below(Fraction.of(u64(eggs.0.size)))
  }
}

type Parts = List<Part> where it.size <= 6

test "eggs follow the plain rule wherever it adds up" (
  halves: UpToEleven,
  more: UpToEleven,
  parts: Parts,
  written: UpToEleven,
  servings: UpToEleven,
) {
  expect_agrees(u64(halves) * each(1, 4), each(0, u64(more)), parts, written, servings)
}

test "they do so for each short method" {
  parts: List<Part> = [:share(1), :share(6), :measured(2), :measured(4)]
  (halves, more) = (each(4, 6, 8, 14), each(0, 2, 8))
  servings: UpToEleven = each(1, 2, 3, 5, 7)
  for first in parts {
    expect_agrees(u64(halves), u64(more), [first], 4, servings)
    for second in parts {
      expect_agrees(u64(halves), u64(more), [first, second], 4, servings)
    }
  }
}

test "and where the usual rounding of a range takes a part from under one to over it" {
  parts: List<Part> = [:measured(3), :share(1), :measured(5), :share(9), :measured(3), :share(6)]
  expect_agrees(36, 11, parts, 3, 2)
}

const starts: List<Text> = [
  "3 eggs", "2-3 eggs", "4-9 eggs", "8-9 eggs", "5 eggs (250 g)", "8-9 cloves egg",
]

const amounts: List<Text> = [
  "1 of the", "2 of the", "half the", "a quarter of the", "the remaining",
]

// The Bools say whether a portion is set aside, and whether it's taken from one that was.
type Uses = List<(u8, Bool, Bool)> where it.size <= 8

test "no amount is shown as 0, however reserves are divided" (
  uses: Uses,
  written: UpToEleven,
  servings: UpToEleven,
) {
  var method = "Serves {written}\nTake [{each(starts)}]."
  for (choice, is_set_aside, is_reserved) in uses {
    words = "{amounts[choice % amounts.size]}{if is_reserved { " reserved" } else { "" }} eggs"
    method.add("\n{if is_set_aside { "Reserve" } else { "Add" }} [{words}].")
  }

  sheet = Sheet.new(recipe.read(method), servings)
  text = card.write(sheet) + sheet.items[0].parts.map(part => " {part.amount} ").join("")
  expect not text.replace("“", " ").split_in(ascii_set(" \n()-")).has("0")
}
