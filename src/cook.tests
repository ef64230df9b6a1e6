// Generated methods, from their words to their sheet, against a plain cook who follows NOTES.md.
// This covers what the proofs leave out at each end: reading marks, choosing the amount that a
// portion comes from, and writing amounts and notices out.
import ./fraction { Fraction }
import ./helpers { UpToEleven, amount_in, measure_in }
import ./measure
import ./recipe
import ./sheet { Sheet }

// `size` is the unit's, and `small` is what NOTES.md calls small, in quarters of the base unit.
table Food | unit: Str     | size: u64 | small: u64 {
  sugar    | "g"           | 1         | 12
  milk     | "cups"        | 240       | 30
  oats     | "packed cups" | 1         | 1
  trout    | ""            | 1         | 12
}

// Amounts are in quarters of the food's unit, and shares in twelfths.
type Action =
  | weigh(UpToEleven)
  | take_share(UpToEleven)
  | take_amount(UpToEleven)
  | take_remaining
  | reserve(UpToEleven)
  | take_reserved

fn Action.words(self, food: Food) -> Text {
  match self {
    :weigh(quarters) => "Weigh [{quarters}/4 {food.unit} {food.name}]."
    :take_share(twelfths) => "Add [{twelfths}/12 of the {food.name}]."
    :take_amount(quarters) => "Add [the remaining {quarters}/4 {food.unit} {food.name}]."
    :take_remaining => "Add [the remaining {food.name}]."
    :reserve(twelfths) => "Set aside [{twelfths}/12 of the {food.name}]."
    :take_reserved => "Add [all the reserved {food.name}]."
  }
}

// An amount that was weighed out or set aside in step `step`. `total` and `left` are as written.
// What's shown of it is rounded from the written amount times `scale`.
data Bowl {
  food: Food,
  step: Size,
  is_reserve: Bool,
  total: Fraction,
  left: Fraction,
  scale: Fraction,
  shown: Fraction,
  shown_taken: Fraction = Fraction.of(0),
  last_taken_in: Size? = none,
  is_touched: Bool = false,
}

fn Bowl.is_part_used(self) -> Bool { not @left.is_zero() and @left != @total }

// `notices` has a step, and some words that its notice has.
type Cook { times: Fraction, bowls: List<Bowl> = [], notices: List<(Size, Text)> = [] }

fn Cook.bowl_for(self, food: Food, action: Action) -> Size? {
  latest = try @bowls.find_last_where(bowl => bowl.food == food and not bowl.is_reserve)
  reserve = @bowls.find_last_where(
    bowl => bowl.food == food and bowl.is_reserve and not bowl.left.is_zero()
  )
  match action {
    :take_reserved =>
      reserve else @bowls.find_last_where(bowl => bowl.food == food and bowl.is_reserve) else latest
    :take_remaining | :take_amount(_) => {
      started = @bowls.find_last_where(
        bowl => bowl.food == food and not bowl.is_reserve and bowl.is_part_used()
      )
      spare = if action is :take_amount(quarters) {
        @reserve_with(food, Fraction.of(food.size * quarters, 4)) else reserve
      } else {
        reserve
      }

      started else if @bowls[latest].left.is_zero() { spare else latest } else { latest }
    }
    :weigh(_) | :take_share(_) | :reserve(_) => latest
  }
}

fn Cook.reserve_with(self, food: Food, wanted: Fraction) -> Size? {
  @bowls.find_last_where(bowl => bowl.food == food and bowl.is_reserve and bowl.left == wanted)
    else @bowls.find_last_where(
      bowl => bowl.food == food and bowl.is_reserve and wanted.is_below(bowl.left)
    )
}

fn Cook.expect_close(self, shown: Fraction, exact: Fraction, food: Food) {
  parts = Fraction.of(if exact.is_below(Fraction.of(food.small, 4)) { 4 } else { 25 })
  expect not exact.is_below(shown.distance(exact).times(parts))
  expect @times != Fraction.of(1) or shown == exact
}

// `shown` is the text that gives the step's amount, if it has one.
fn Cook.follow(edit self, step: Size, food: Food, action: Action, shown: Str) {
  if action is :weigh(quarters) {
    total = Fraction.of(food.size * quarters, 4)
    @expect_close(amount_in(shown), total.times(@times), food)
    return @bowls.push(Bowl {
      food,
      step,
      is_reserve: false,
      total,
      left: total,
      scale: @times,
      shown: amount_in(shown),
    })
  }

  at = @bowl_for(food, action) else return @notices.push((step, "comes before any amount"))
  @bowls[at].is_touched = true
  bowl = copy @bowls[at]
  wanted = match action {
    :take_share(twelfths) | :reserve(twelfths) => bowl.total.times(Fraction.of(twelfths, 12))
    :take_amount(quarters) => Fraction.of(food.size * quarters, 4)
    :take_remaining => copy bowl.left
    :take_reserved | :weigh(_) => copy bowl.total
  }

  if bowl.left.is_zero() or bowl.left.is_below(wanted) {
    return @notices.push((step, "more than remains"))
  }

  taken = amount_in(shown)
  @expect_close(taken, wanted.times(bowl.scale), food)
  @bowls[at] = Bowl {
    ..bowl,
    left: bowl.left.distance(wanted),
    shown_taken: bowl.shown_taken.plus(taken),
    last_taken_in: step,
  }

  if action is :reserve(_) {
    @bowls.push(Bowl {
      food,
      step,
      is_reserve: true,
      total: wanted,
      left: wanted,
      scale: taken.over(wanted),
      shown: taken,
    })
  }
}

fn Cook.tidy_up(edit self) {
  for bowl in @bowls {
    if bowl.is_reserve and not bowl.is_touched { @notices.push((bowl.step, "never used again")) }
  }

  for bowl in @bowls {
    if bowl.left.is_zero() { expect bowl.shown_taken == bowl.shown }
    if bowl.is_part_used() and bowl.last_taken_in is some(step) {
      left = bowl.shown.distance(bowl.shown_taken)
      @expect_close(left, bowl.left.times(bowl.scale), bowl.food)
      unit = measure_in("1 {bowl.food.unit}").unit
      amount = measure.Measure { amount: left, unit }.write()
      link = if bowl.food is :trout and left.is_below(Fraction.of(1)) { " of one" } else { "" }
      @notices.push((step, "{amount}{link} of the {bowl.food.name} is left over"))
    }
  }

  @notices.sort_by(notice => notice.0)
}

fn expect_agrees(steps: [(Food, Action)], written: UpToEleven, servings: UpToEleven) {
  text = steps.map(((food, action)) => action.words(food)).join("\n")
  sheet = Sheet.new(recipe.read("Serves {written}\n{text}"), servings)
  var cook = Cook { times: Fraction.of(servings, written) }
  for step, (food, action) in steps {
    span = sheet.steps[step][1]
    cook.follow(
      step,
      food,
      action,
      span.worked_out else copy span.words.trim_prefix("the remaining "),
    )
  }

  cook.tidy_up()
  expect sheet.notices.map(notice => notice.step) == cook.notices.map(notice => notice.0)
  for at, notice in sheet.notices { expect notice.message.contains(cook.notices[at].1) }

  var to_buy = Map<Text, Fraction>()
  for bowl in cook.bowls.filter(bowl => not bowl.is_reserve) {
    edit sum = to_buy.get_or_insert(bowl.food.name, Fraction.of(0))
    sum = sum.plus(bowl.shown)
  }

  expect sheet.items.map(item => (copy item.name, amount_in(item.amount)))
    == to_buy.map((name, sum) => (copy name, copy sum))
}

type Steps = List<(Food, Action)> where it.size <= 16

test "the sheet agrees with a plain cook" (
  steps: Steps,
  written: UpToEleven,
  servings: UpToEleven,
) {
  expect_agrees(steps, written, servings)
}

// With one food, nearly every step depends on the ones before.
test "it does so for each short method of one food" {
  actions: List<Action> = [
    :weigh(3),
    :take_share(4),
    :take_share(9),
    :take_amount(1),
    :take_remaining,
    :reserve(6),
    :take_reserved,
  ]
  food = each(Food.all)
  servings: UpToEleven = each(4, 7)
  for first in actions {
    for second in actions {
      for third in actions {
        expect_agrees(
          [(food, :weigh(6)), (food, first), (food, second), (food, third)],
          4,
          servings,
        )
      }
    }
  }
}
