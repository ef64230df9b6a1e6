// Generated methods that divide one twin or one range, against a plain cook who follows NOTES.md.
// This cook keeps both ends as amounts, where the program keeps shares of a low end and a spread.
import ./fraction { Fraction }
import ./helpers { UpToEleven, amount_in }
import ./numbers
import ./recipe
import ./sheet { Sheet }

// A twin's two measures, or a range's two ends.
type Pair = (Fraction, Fraction)

// Shares are in twelfths. A measured portion is in a twin's second unit if the Bool is true.
type Part = share(UpToEleven) | measured(UpToEleven, Bool) | rest

// It's taken from the reserve if there is one, and is set aside if there isn't.
data Action { part: Part, is_about_reserve: Bool }

// The units are their families' base units, or spoons. eggs.tests says what each count of eggs is.
table Food | is_range: Bool | first: Str | second: Str {
  butter   | false          | "oz"       | "g"
  sugar    | true           | "g"        | "g"
  oil      | true           | "tsp"      | "tsp"
  trout    | true           | ""         | ""
  eggs     | true           | ""         | ""
  yolks    | false          | "oz"       | ""
}

// `settled` is true for a twin's second measure. `taken` has each step's exact portion, and whether
// that came from the reserve. It's none if the portion was refused.
type Cook {
  food: Food,
  is_scaled: Bool,
  bowls: List<(Pair, Pair)>,  // the total and what's left, of the whole and then of the reserve
  reserved_in: Size? = none,
  settled: Bool? = none,
  taken: List<(Pair, Size)?> = [],
}

fn times(pair: Pair, factor: Fraction) -> Pair { (pair.0.times(factor), pair.1.times(factor)) }

// Returns the step's words.
fn Cook.follow(edit self, action: Action) -> Text {
  is_set_aside = action.is_about_reserve and @reserved_in is none
  from: Size = if action.is_about_reserve and not is_set_aside { 1 } else { 0 }
  (total, left) = copy @bowls[from]
  name = "{if from == 1 { "reserved " } else { "" }}{@food.name}"

  // Once the whole is used up, the others would draw on the reserve, as cook.tests covers.
  part = if from == 0 and left.1.is_zero() { Part.share(1) } else { action.part }
  var settled = @settled
  (words, wanted) = match part {
    :share(twelfths) => ("{twelfths}/12 of the {name}", times(total, Fraction.of(twelfths, 12)))
    :rest => ("the remaining {name}", copy left)
    :measured(count, is_second) => {
      written = "{count} {if is_second { @food.second } else { @food.first }}"
      amount = amount_in(written)
      if @food.is_range {
        ("{written} of the {name}", (copy amount, amount))
      } else {
        settled = is_second
        (
          "{written} of the {name}",
          times(total, amount.over(if is_second { total.1 } else { total.0 })),
        )
      }
    }
  }

  if left.1.is_zero()
      or left.0.is_below(wanted.0)
      or left.1.is_below(wanted.1)
      or settled != (@settled else settled) {
    @taken.push(none)
    return "Add [{words}]."
  }

  @settled = settled
  @bowls[from].1 = (left.0.distance(wanted.0), left.1.distance(wanted.1))
  if is_set_aside {
    @reserved_in = @taken.size
    @bowls.push((wanted, wanted))
  }

  @taken.push((wanted, from))
  "{if is_set_aside { "Reserve" } else { "Add" }} [{words}]."
}

// Reads what's shown. One amount is both ends of a range, or the measure that a twin is settled on.
fn Cook.read(self, text: Str) -> Pair {
  // A rest that's rounded to nothing has no amount.
  if text.starts_with("the rest") {
    expect @food.is_range
    return (Fraction.of(0), Fraction.of(0))
  }

  expect not text.starts_with("0 ") and text != "0"
  expect text.contains(" / ") == (not @food.is_range and @settled is none)
  if text.strip_prefix("up to ") is some(high) { return (Fraction.of(0), amount_in(high)) }
  for link in [" / ", " to "] {
    if text.cut_text(link) is (first, some(second)) { return (amount_in(first), amount_in(second)) }
  }

  (low, some(high)) = text.cut('-') else return (amount_in(text), amount_in(text))
  (amount_in(low + (numbers.read(high) else panic("it's a number")).1), amount_in(high))
}

fn Cook.expect_close(self, shown: Pair, exact: Pair) {
  if @food.is_range { expect not shown.1.is_below(shown.0) }
  for (given, wanted, is_second) in [(shown.0, exact.0, false), (shown.1, exact.1, true)] {
    if (@settled else is_second) != is_second { continue }
    if @is_scaled and (@food is :eggs or @food is :yolks and is_second) {
      expect given.is_whole() or given.is_below(Fraction.of(1))
      continue
    }

    parts = Fraction.of(if wanted.is_below(Fraction.of(15, 2)) { 4 } else { 25 })
    expect not wanted.is_below(given.distance(wanted).times(parts))
  }
}

fn expect_agrees(
  food: Food,
  low: UpToEleven,
  more: UpToEleven,
  actions: [Action],
  written: UpToEleven,
  servings: UpToEleven,
) {
  (first, second) = ("{low} {food.first}", "{low + more} {food.second}")
  total = (amount_in(first), amount_in(second))
  var cook = Cook { food, is_scaled: written != servings, bowls: [(total, total)] }
  var text = "Serves {written}\n"
  text.add("Take [{if food.is_range { "{low}-" } else { "{first}/" }}{second} {food.name}].")
  for action in actions { text.add("\n{cook.follow(action)}") }

  written_recipe = recipe.read(text)
  sheet = Sheet.new(written_recipe, servings)
  factor = Fraction.of(servings, written)
  var parts = List.filled(cook.bowls.size, List<Pair>()), last_steps = [0, 0], totals = List<Pair>()
  item = sheet.items[0]
  totals.push(cook.read(match (item.second, cook.settled) {
    (some(other), none) => "{item.amount} / {other}"
    (some(other), some(true)) => copy other
    else => copy item.amount
  }))

  cook.expect_close(totals[0], times(total, factor))
  for at, taken in cook.taken {
    expect (taken is none)
      == sheet.notices.any(notice => notice.is_mistake and notice.step == at + 1)
    (exact, from) = taken else continue
    span = sheet.steps[at + 1][1]
    is_measured = written_recipe.marks[at + 1].mark.amount() is not none
    shown = cook.read(if is_measured { span.words } else { span.worked_out else "the rest" })
    if from == 0 or written == servings { cook.expect_close(shown, times(exact, factor)) }
    if cook.reserved_in == at { totals.push(shown) }
    parts[from].push(shown)
    last_steps[from] = at + 1
  }

  for at, (_, left) in cook.bowls {
    if parts[at].is_empty() { continue }
    notice = sheet.notices.first_where(
      found => found.step == last_steps[at] and found.message.contains("left over")
    )
    expect (notice is none) == left.1.is_zero()

    var sum = if notice is some(found) { cook.read(found.message) } else { times(left, factor) }
    if at == 0 { cook.expect_close(sum, times(left, factor)) }
    for part in parts[at] { sum = (sum.0.plus(part.0), sum.1.plus(part.1)) }
    expect sum == totals[at]
  }
}

type Actions = List<Action> where it.size <= 8

test "what's shown of a twin or a range is scaled alike, and adds up" (
  low: UpToEleven,
  more: UpToEleven,
  actions: Actions,
  written: UpToEleven,
  servings: UpToEleven,
) {
  expect_agrees(each(Food.all), low, more, actions, written, servings)
}

// Random steps seldom use up a low end exactly.
test "it does so for each short method" {
  parts: List<Part> = [:share(4), :measured(2, false), :measured(4, true), :rest]
  actions = parts.map(part => Action { part, is_about_reserve: false })
    + parts.map(part => Action { part, is_about_reserve: true })
  food = each(Food.all)
  servings: UpToEleven = each(3, 4, 7)
  for first in actions {
    for second in actions {
      for third in actions {
        expect_agrees(food, 4, 1, [first, second, third], 7, servings)
      }
    }
  }
}
